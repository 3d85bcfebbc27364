// Facts about the sums themselves, which don't depend on how the program works them out.
part of meaning

// The weight of the safe patterns that have this many weak bolts after `decided`, or any number.
pub spec fn safe_weight(rules: [Rule], odds: [Odds], decided: [Bool], more_weak: Int?) -> Int {
  weak: Int? = if more_weak is some(more) { decided.count_of(true) + more } else { none }
  weight(rules, odds, Kind { is_forbidden: false, weak }, decided)
}

pub spec fn one_fewer(weak: Int?) -> Int? { (try weak) - 1 }

pub proof fn safe_weight_splits(rules: [Rule], odds: [Odds], decided: [Bool], weak: Int?) {
  require decided.size < odds.size
  claim safe_weight(rules, odds, decided, weak)
    == odds[decided.size].no * safe_weight(rules, odds, decided + [false], weak)
      + odds[decided.size].yes * safe_weight(rules, odds, decided + [true], one_fewer(weak))
}
