// Facts about the sums themselves, which don't depend on how the program works them out.
part of meaning

// The weight of the safe patterns that have this many weak bolts after `decided`, or any number.
pub spec fn safe_weight(rules: [Rule], odds: [Odds], decided: [Bool], more_weak: Int?) -> Int {
  weight(rules, odds, Kind { is_forbidden: false, weak: weak_in_all(decided, more_weak) }, decided)
}

spec fn weak_in_all(decided: [Bool], more_weak: Int?) -> Int? {
  decided.count_of(true) + (try more_weak)
}

pub spec fn one_fewer(weak: Int?) -> Int? { (try weak) - 1 }

pub proof fn safe_weight_splits(rules: [Rule], odds: [Odds], decided: [Bool], weak: Int?) {
  require decided.size < odds.size
  claim safe_weight(rules, odds, decided, weak)
    == odds[decided.size].no * safe_weight(rules, odds, decided + [false], weak)
      + odds[decided.size].yes * safe_weight(rules, odds, decided + [true], one_fewer(weak))
}

// The weight of all the ways for the bolts from `at` up to have this many weak, or any number.
pub spec fn unruled_weight(odds: [Odds], at: Int, weak: Int?) -> Int {
  decreases odds.size - at
  claim if weak is some(count) and count < 0 { result == 0 }

  next = odds.get(at) else return Int(weak is none or weak == 0)
  next.no * unruled_weight(odds, at + 1, weak)
    + next.yes * unruled_weight(odds, at + 1, one_fewer(weak))
}

pub proof fn safe_or_forbidden(rules: [Rule], odds: [Odds], decided: [Bool], more_weak: Int?) {
  decreases odds.size - decided.size

  spec weak = weak_in_all(decided, more_weak)
  spec all = unruled_weight(odds, decided.size, more_weak)
  claim weight(rules, odds, Kind { is_forbidden: none, weak }, decided) == all
  claim weight(rules, odds, Kind { is_forbidden: true, weak }, decided)
    == all - safe_weight(rules, odds, decided, more_weak)

  if decided.size < odds.size {
    safe_or_forbidden(rules, odds, decided + [false], more_weak)
    safe_or_forbidden(rules, odds, decided + [true], one_fewer(more_weak))
  }
}

// Adds up the forbidden patterns' weights for each number of weak bolts below `end`.
pub spec fn forbidden_below(rules: [Rule], odds: [Odds], decided: [Bool], end: Int) -> Int {
  if end <= 0 { return 0 }
  forbidden_below(rules, odds, decided, end - 1)
    + weight(rules, odds, Kind { is_forbidden: true, weak: end - 1 }, decided)
}

proof fn forbidden_below_unfolds(rules: [Rule], odds: [Odds], decided: [Bool], end: Int) {
  claim forbidden_below(rules, odds, decided, end)
    == if odds.get(decided.size) is some(next) {
      next.no * forbidden_below(rules, odds, decided + [false], end)
        + next.yes * forbidden_below(rules, odds, decided + [true], end)
    } else {
      Int(has_cluster(rules, decided) and decided.count_of(true) < end)
    }

  if end > 0 { forbidden_below_unfolds(rules, odds, decided, end - 1) }
}

pub proof fn counts_cover_all(rules: [Rule], odds: [Odds], decided: [Bool]) {
  require decided.size <= odds.size
  decreases odds.size - decided.size
  claim forbidden_below(rules, odds, decided, odds.size + 1)
    == weight(rules, odds, Kind { is_forbidden: true, weak: none }, decided)

  forbidden_below_unfolds(rules, odds, decided, odds.size + 1)
  if decided.size < odds.size {
    counts_cover_all(rules, odds, decided + [false])
    counts_cover_all(rules, odds, decided + [true])
  }
}

pub proof fn decided_odds_are_ignored(
  rules: [Rule],
  odds: [Odds],
  decided: [Bool],
  at: Int,
  is_weak: Bool,
) {
  require at < decided.size
  decreases odds.size - decided.size
  claim safe_weight(rules, after_finding(odds, at, is_weak), decided, none)
    == safe_weight(rules, odds, decided, none)

  if decided.size < odds.size {
    decided_odds_are_ignored(rules, odds, decided + [false], at, is_weak)
    decided_odds_are_ignored(rules, odds, decided + [true], at, is_weak)
  }
}

pub proof fn a_finding_decides(rules: [Rule], odds: [Odds], decided: [Bool], is_weak: Bool) {
  require decided.size < odds.size
  claim safe_weight(rules, after_finding(odds, decided.size, is_weak), decided, none)
    == safe_weight(rules, odds, decided + [is_weak], none)

  decided_odds_are_ignored(rules, odds, decided + [is_weak], decided.size, is_weak)
}

pub proof fn a_finding_removes_a_factor(odds: [Odds], start: Int, at: Int, is_weak: Bool) {
  require 0 <= start, 0 <= at < odds.size
  decreases odds.size - start

  spec factor = if start <= at { odds[at].yes + odds[at].no } else { 1 }
  claim unruled_weight(odds, start, none)
    == unruled_weight(after_finding(odds, at, is_weak), start, none) * factor

  if start < odds.size { a_finding_removes_a_factor(odds, start + 1, at, is_weak) }
}
