// Making more bolts weak never removes a cluster.
part of meaning

// Each bolt that's weak in `less` is weak in `more`.
pub spec fn is_within(less: [Bool], more: [Bool]) -> Bool {
  less.size == more.size and every at, is_weak in less { more[at] or not is_weak }
}

pub proof fn safe_weight_only_falls(
  rules: [Rule],
  odds: [Odds],
  less: [Bool],
  more: [Bool],
  weak: Int?,
) {
  require is_within(less, more), every each in odds { each.yes >= 0 and each.no >= 0 }
  decreases odds.size - less.size
  claim 0 <= safe_weight(rules, odds, more, weak) <= safe_weight(rules, odds, less, weak)

  if less.size < odds.size {
    safe_weight_splits(rules, odds, less, weak)
    safe_weight_only_falls(rules, odds, less + [false], more + [false], weak)
    safe_weight_only_falls(rules, odds, less + [true], more + [true], one_fewer(weak))
  } else {
    // Each window of `more` has at least as many weak bolts.
    prove has_cluster(rules, more) or not has_cluster(rules, less)
  }
}

// If the bolts that were found weak have a cluster, then so does each pattern that weighs anything.
pub proof fn a_found_cluster_is_certain(
  rules: [Rule],
  odds: [Odds],
  known: [Bool],
  decided: [Bool],
) {
  require decided.size <= known.size, known.size == odds.size, has_cluster(rules, known)
  require is_within(known[..decided.size], decided)
  require every at, is_weak in known { odds[at].no == 0 or not is_weak }
  decreases odds.size - decided.size
  claim safe_weight(rules, odds, decided, none) == 0

  if known.get(decided.size) is some(is_weak) {
    a_found_cluster_is_certain(rules, odds, known, decided + [true])
    if not is_weak {
      a_found_cluster_is_certain(rules, odds, known, decided + [false])
    }
  }
}

// Some bolts may have been made sound, and the others have kept their odds.
pub spec fn is_sounder(after: [Odds], before: [Odds]) -> Bool {
  after.size == before.size and every at, odds in before {
    odds.yes >= 0
      and odds.no >= 0
      and odds.yes + odds.no > 0
      and (after[at] == odds or after[at] == found(false))
  }
}

pub proof fn sound_bolts_add_no_risk(rules: [Rule], before: [Odds], after: [Odds]) {
  require is_sounder(after, before)

  spec (was, now) = (risk_odds(rules, before), risk_odds(rules, after))
  claim not is_lower(was, now) and was.yes + was.no > 0 and now.yes + now.no > 0

  safe_share_only_grows(rules, before, after, [])
  safe_or_forbidden(rules, before, [], none)
  safe_or_forbidden(rules, after, [], none)
}

proof fn safe_share_only_grows(rules: [Rule], before: [Odds], after: [Odds], decided: [Bool]) {
  require is_sounder(after, before)
  decreases before.size - decided.size

  spec whole_before = unruled_weight(before, decided.size, none)
  spec whole_after = unruled_weight(after, decided.size, none)
  claim whole_before > 0 and whole_after > 0
  claim safe_weight(rules, before, decided, none) * whole_after
    <= safe_weight(rules, after, decided, none) * whole_before

  if decided.size < before.size {
    safe_weight_splits(rules, before, decided, none)
    safe_weight_splits(rules, after, decided, none)
    safe_share_only_grows(rules, before, after, decided + [false])
    safe_share_only_grows(rules, before, after, decided + [true])
    safe_weight_only_falls(rules, before, decided + [false], decided + [true], none)
    one_more_bolt(
      before[decided.size],
      after[decided.size],
      rest_after(rules, before, decided),
      rest_after(rules, after, decided),
    )
  }
}

// What the bolts after the next one weigh: their safe patterns for each way that it goes, and all.
spec data Rest { if_sound: Int, if_weak: Int, whole: Int }

spec fn rest_after(rules: [Rule], odds: [Odds], decided: [Bool]) -> Rest {
  Rest {
    if_sound: safe_weight(rules, odds, decided + [false], none),
    if_weak: safe_weight(rules, odds, decided + [true], none),
    whole: unruled_weight(odds, decided.size + 1, none),
  }
}

proof fn one_more_bolt(was: Odds, now: Odds, before: Rest, after: Rest) {
  require was.yes >= 0, was.no >= 0, now == was or now == found(false)
  require before.if_weak <= before.if_sound, after.whole > 0
  require before.if_sound * after.whole <= after.if_sound * before.whole
  require before.if_weak * after.whole <= after.if_weak * before.whole

  spec safe_before = was.no * before.if_sound + was.yes * before.if_weak
  spec safe_after = now.no * after.if_sound + now.yes * after.if_weak
  claim safe_before * ((now.yes + now.no) * after.whole)
    <= safe_after * ((was.yes + was.no) * before.whole)
}
