// Making more bolts weak never removes a cluster.
part of meaning

// Each bolt that's weak in `less` is weak in `more`.
pub spec fn is_within(less: [Bool], more: [Bool]) -> Bool {
  less.size == more.size and every at, is_weak in less { more[at] or not is_weak }
}

proof fn windows_only_gain(less: [Bool], more: [Bool], first: Int, end: Int) {
  require is_within(less, more)
  decreases end - first
  claim weak_between(less, first, end) <= weak_between(more, first, end)

  if first < end { windows_only_gain(less, more, first + 1, end) }
}

proof fn clusters_stay(rules: [Rule], less: [Bool], more: [Bool]) {
  require is_within(less, more)
  claim if has_cluster(rules, less) { has_cluster(rules, more) }

  prove every rule in rules {
    every first in 0..less.size {
      if is_broken_at(rule, less, first) { is_broken_at(rule, more, first) }
    }
  } by {
    windows_only_gain(less, more, first, first + rule.width)
  }
}

pub proof fn safe_weight_only_falls(
  rules: [Rule],
  odds: [Odds],
  less: [Bool],
  more: [Bool],
  weak: Int?,
) {
  require is_within(less, more), every each in odds { each.yes >= 0 and each.no >= 0 }
  decreases odds.size - less.size
  claim 0 <= safe_weight(rules, odds, more, weak) <= safe_weight(rules, odds, less, weak)

  if less.size < odds.size {
    safe_weight_splits(rules, odds, less, weak)
    safe_weight_splits(rules, odds, more, weak)
    safe_weight_only_falls(rules, odds, less + [false], more + [false], weak)
    safe_weight_only_falls(rules, odds, less + [true], more + [true], one_fewer(weak))
  } else {
    clusters_stay(rules, less, more)
  }
}

// If the bolts that were found weak have a cluster, then so does each pattern that weighs anything.
pub proof fn a_found_cluster_is_certain(
  rules: [Rule],
  odds: [Odds],
  known: [Bool],
  decided: [Bool],
) {
  require decided.size <= known.size, known.size == odds.size, has_cluster(rules, known)
  require is_within(known[..decided.size], decided)
  require every at, is_weak in known { odds[at].no == 0 or not is_weak }
  decreases odds.size - decided.size
  claim safe_weight(rules, odds, decided, none) == 0

  if known.get(decided.size) is some(is_weak) {
    a_found_cluster_is_certain(rules, odds, known, decided + [true])
    if not is_weak {
      a_found_cluster_is_certain(rules, odds, known, decided + [false])
    }
  } else {
    clusters_stay(rules, known, decided)
  }
}
