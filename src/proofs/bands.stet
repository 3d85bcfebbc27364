// Lemmas for the claims in bands.stet.
part of bands

// A pattern that has a number of weak bolts which the findings rule out weighs nothing.
proof fn findings_limit_the_count(ring: Ring, kind: Kind, weak: Int, decided: [Bool]) {
  require decided.size <= ring.bolts.size, kind.weak == weak

  spec rest = ring.bolts[decided.size..]

  require not (fewest_possible(rest) <= weak - decided.count_of(true) <= most_possible(rest))
  decreases ring.bolts.size - decided.size

  claim weight(ring.rules, bolt_odds(ring.bolts), kind, decided) == 0

  if ring.bolts.get(decided.size) is some(next) {
    if next is not :found_weak {
      findings_limit_the_count(ring, kind, weak, decided + [false])
    }

    if next is not :found_sound { findings_limit_the_count(ring, kind, weak, decided + [true]) }
  }
}

// The weight of the forbidden patterns that have fewer than `end` weak bolts.
spec fn risk_below(ring: Ring, end: Int) -> Int {
  meaning.forbidden_below(ring.rules, bolt_odds(ring.bolts), [], end)
}

proof fn no_risk_is_left_out(ring: Ring, end: Int) {
  decreases end
  claim if end <= fewest_possible(ring.bolts) { risk_below(ring, end) == 0 }
  claim if end > most_possible(ring.bolts) {
    risk_below(ring, end) == risk_below(ring, most_possible(ring.bolts) + 1)
  }

  if end > 0 {
    no_risk_is_left_out(ring, end - 1)
    if not (fewest_possible(ring.bolts) <= end - 1 <= most_possible(ring.bolts)) {
      findings_limit_the_count(ring, Kind { is_forbidden: true, weak: end - 1 }, end - 1, [])
    }
  }
}

proof fn share_is_a_difference(ring: Ring, fewest: Int, most: Int) {
  require 0 <= fewest <= most + 1
  decreases most + 1
  claim weight_between(ring.rules, bolt_odds(ring.bolts), true, fewest, most)
    == risk_below(ring, most + 1) - risk_below(ring, fewest)

  if fewest <= most { share_is_a_difference(ring, fewest, most - 1) }
}

proof fn shares_add_up(ring: Ring, bands: [Band], fewest: Int, most: Int) {
  require covers(bands, fewest, most), every band in bands { band.is_right(ring) }
  decreases bands.size
  claim bands.sum(band => band.totals.risk_share.yes.value())
    == risk_below(ring, most + 1) - risk_below(ring, fewest)

  if bands.last() is some(last) {
    shares_add_up(ring, bands[..bands.size - 1], fewest, last.fewest - 1)
    share_is_a_difference(ring, last.fewest, last.most)
  }
}

// How many safe patterns start with `decided`, fit the later findings and add `weak` weak bolts.
spec fn safe_count(ring: Ring, decided: [Bool], weak: Int) -> Int {
  meaning.safe_weight(ring.rules, counting_odds(ring.bolts), decided, weak)
}

// A safe pattern is still safe once one of its weak, uninspected bolts is made sound.
proof fn one_more_is_no_safer(ring: Ring, decided: [Bool], weak: Int) {
  require decided.size <= ring.bolts.size, weak >= fewest_possible(ring.bolts[decided.size..])
  decreases ring.bolts.size - decided.size
  claim if safe_count(ring, decided, weak) == 0 { safe_count(ring, decided, weak + 1) == 0 }

  if ring.bolts.get(decided.size) is some(next) {
    odds = counting_odds(ring.bolts)
    meaning.safe_weight_splits(ring.rules, odds, decided, weak)
    meaning.safe_weight_only_falls(ring.rules, odds, decided + [false], decided + [true], weak)
    meaning.safe_weight_only_falls(ring.rules, odds, decided + [false], decided + [true], weak - 1)
    is_weak = next is :found_weak
    one_more_is_no_safer(ring, decided + [is_weak], weak - Int(is_weak))
  }
}

proof fn all_stay_forbidden(ring: Ring, fewest: Int, most: Int) {
  require fewest_possible(ring.bolts) <= fewest <= most
  decreases most - fewest

  spec odds = counting_odds(ring.bolts)
  claim if weight(ring.rules, odds, Kind { is_forbidden: true, weak: fewest }, [])
      == weight(ring.rules, odds, Kind { is_forbidden: none, weak: fewest }, []) {
    safe_count(ring, [], most) == 0
      and weight_between(ring.rules, odds, true, fewest, most)
        == weight_between(ring.rules, odds, none, fewest, most)
  }

  meaning.safe_or_forbidden(ring.rules, odds, [], most)
  if fewest < most {
    all_stay_forbidden(ring, fewest, most - 1)
    one_more_is_no_safer(ring, [], most - 1)
  }
}
