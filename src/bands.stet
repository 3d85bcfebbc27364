// The breakdown as it's printed. A *band* is one of its lines, which stands for one number of weak
// bolts or for several.
part proofs/bands

import ./chance { Chance }
import ./meaning { Kind, bolt_odds, counting_odds, weight, weight_between }
import ./ring { Bolt, Ring }
import ./risk { Row }

// The patterns that have from `fewest` to `most` weak bolts.
pub data Band { fewest: Size, most: Size, totals: Row, risk_if_so: Chance? } where fewest <= most

spec fn Band.is_right(self, ring: Ring) -> Bool {
  odds = bolt_odds(ring.bolts)
  all = weight_between(ring.rules, odds, none, @fewest, @most)
  forbidden = weight_between(ring.rules, odds, true, @fewest, @most)
  are_totals(@totals, ring, @fewest, @most)
    and if @risk_if_so is some(value) { value.is_fraction(forbidden, all) } else { all == 0 }
}

spec fn are_totals(row: Row, ring: Ring, fewest: Int, most: Int) -> Bool {
  counting = counting_odds(ring.bolts)
  odds = bolt_odds(ring.bolts)
  whole = weight(ring.rules, odds, Kind { is_forbidden: none, weak: none }, [])
  row.patterns.value() == weight_between(ring.rules, counting, none, fewest, most)
    and row.forbidden.value() == weight_between(ring.rules, counting, true, fewest, most)
    and row.chance.is_fraction(weight_between(ring.rules, odds, none, fewest, most), whole)
    and row.risk_share.is_fraction(weight_between(ring.rules, odds, true, fewest, most), whole)
}

spec fn Band.is_all_forbidden(self) -> Bool { @totals.forbidden == @totals.patterns }

// The fewest and the most weak bolts that the findings allow, whatever the rules say.
spec fn fewest_possible(bolts: [Bolt]) -> Int { bolts.count(bolt => bolt is :found_weak) }
spec fn most_possible(bolts: [Bolt]) -> Int { bolts.count(bolt => bolt is not :found_sound) }

// The bands have each number from `fewest` to `most` once, in order, and no other.
spec fn covers(bands: [Band], fewest: Int, most: Int) -> Bool {
  last = bands.last() else return most == fewest - 1
  last.most == most and covers(bands[..bands.size - 1], fewest, last.fewest - 1)
}

// Returns a band for each number of weak bolts that the findings allow. Unless `has_all_rows`,
// the numbers at which every pattern is forbidden share the last one.
pub fn of(ring: Ring, has_all_rows: Bool) -> List<Band> {
  claim covers(result, fewest_possible(ring.bolts), most_possible(ring.bolts))
  claim every band in result { band.is_right(ring) }

  // Numbers share a band just where every pattern is forbidden, and never if `has_all_rows`.
  claim every band in result[..result.size - 1] { has_all_rows or not band.is_all_forbidden() }
  claim every band in result {
    if band.fewest < band.most { band.is_all_forbidden() and not has_all_rows }
  } by {
    band.totals.forbidden.equals_by_value(band.totals.patterns)
  }

  // The shares add up to the overall risk, whose denominator they all have.
  claim result.sum(band => band.totals.risk_share.yes.value())
      == weight(ring.rules, bolt_odds(ring.bolts), Kind { is_forbidden: true, weak: none }, []) by {
    shares_add_up(ring, result, fewest_possible(ring.bolts), most_possible(ring.bolts))
    no_risk_is_left_out(ring, fewest_possible(ring.bolts))
    no_risk_is_left_out(ring, ring.bolts.size + 1)
    meaning.counts_cover_all(ring.rules, bolt_odds(ring.bolts), [])
  }

  rows = risk.breakdown(ring)
  fewest = ring.bolts.count(bolt => bolt is :found_weak)
  most = ring.bolts.count(bolt => bolt is not :found_sound)

  var bands = List<Band>(), weak = fewest
  while weak < most and (has_all_rows or rows[weak].forbidden != rows[weak].patterns) {
    invariant covers(bands, fewest, weak - 1)
    invariant every band in bands { band.is_right(ring) and band.fewest == band.most }

    bands.push(Band(rows, weak, weak))
    weak += 1
  }

  // Once every pattern is forbidden, so are all those with more weak bolts.
  proof all_stay_forbidden(ring, weak, most)
  bands.push(Band(rows, weak, most))
  bands
}

fn Band.new(rows: [Row], fewest: Size, most: Size) -> Band {
  claim result.fewest == fewest and result.most == most
  claim fewest < most or result.totals == rows[fewest]
  claim every ring: Ring {
    if (every weak, row in rows { row.is_right(ring, weak) }) { result.is_right(ring) }
  }

  var totals = rows[fewest]
  for next in fewest + 1..most + 1 {
    invariant every ring: Ring {
      if (every weak, row in rows { row.is_right(ring, weak) }) {
        are_totals(totals, ring, fewest, next - 1)
      }
    }

    totals = totals.merged(rows[next])
  }

  Band { fewest, most, risk_if_so: totals.risk_if_so(), totals }
}
