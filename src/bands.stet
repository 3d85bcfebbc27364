// The breakdown as it's printed. A *band* is one of its lines, which stands for one number of weak
// bolts or for several.
import ./chance { Chance }
import ./ring { Ring }
import ./risk { Row }

// The patterns that have from `fewest` to `most` weak bolts.
pub data Band { fewest: Size, most: Size, totals: Row, risk_if_so: Chance? } where fewest <= most

// Returns a band for each number of weak bolts that the findings allow. Unless `has_all_rows`,
// the numbers at which every pattern is forbidden share the last one.
pub fn of(ring: Ring, has_all_rows: Bool) -> List<Band> {
  rows = risk.breakdown(ring)
  fewest = ring.bolts.count(bolt => bolt is :found_weak)
  most = ring.bolts.count(bolt => bolt is not :found_sound)

  // Once every pattern is forbidden, so are all those with more weak bolts.
  var bands = List<Band>(), weak = fewest
  while weak < most and (has_all_rows or rows[weak].forbidden != rows[weak].patterns) {
    bands.push(Band(rows, weak, weak))
    weak += 1
  }

  bands.push(Band(rows, weak, most))
  bands
}

fn Band.new(rows: [Row], fewest: Size, most: Size) -> Band {
  var totals = rows[fewest]
  for weak in fewest + 1..most + 1 { totals = totals.merged(rows[weak]) }
  Band { fewest, most, risk_if_so: totals.risk_if_so(), totals }
}
