// Making more bolts weak never removes a cluster.
part of meaning

// Each bolt that's weak in `less` is weak in `more`.
pub spec fn is_within(less: [Bool], more: [Bool]) -> Bool {
  less.size == more.size and every at, is_weak in less { more[at] or not is_weak }
}

pub proof fn safe_weight_only_falls(
  rules: [Rule],
  odds: [Odds],
  less: [Bool],
  more: [Bool],
  weak: Int?,
) {
  require is_within(less, more), every each in odds { each.yes >= 0 and each.no >= 0 }
  decreases odds.size - less.size
  claim 0 <= safe_weight(rules, odds, more, weak) <= safe_weight(rules, odds, less, weak)

  if less.size < odds.size {
    safe_weight_splits(rules, odds, less, weak)
    safe_weight_only_falls(rules, odds, less + [false], more + [false], weak)
    safe_weight_only_falls(rules, odds, less + [true], more + [true], one_fewer(weak))
  } else {
    // Each window of `more` has at least as many weak bolts.
    prove has_cluster(rules, more) or not has_cluster(rules, less)
  }
}

// If the bolts that were found weak have a cluster, then so does each pattern that weighs anything.
pub proof fn a_found_cluster_is_certain(
  rules: [Rule],
  odds: [Odds],
  known: [Bool],
  decided: [Bool],
) {
  require decided.size <= known.size, known.size == odds.size, has_cluster(rules, known)
  require is_within(known[..decided.size], decided)
  require every at, is_weak in known { odds[at].no == 0 or not is_weak }
  decreases odds.size - decided.size
  claim safe_weight(rules, odds, decided, none) == 0

  if known.get(decided.size) is some(is_weak) {
    a_found_cluster_is_certain(rules, odds, known, decided + [true])
    if not is_weak {
      a_found_cluster_is_certain(rules, odds, known, decided + [false])
    }
  }
}
