import big { Nat }
import ./model { Sketch }
import ./ring_file

fn spans(bands: [Band]) -> List<(Int, Int)> {
  bands.map(band => (Int(band.fewest), Int(band.most)))
}

test "each band is the model's" (sketch: Sketch, has_all_rows: Bool) {
  ring = sketch.ring()
  lines = of(ring, has_all_rows).map(band => model.Line {
    fewest: band.fewest,
    most: band.most,
    patterns: band.totals.patterns,
    forbidden: band.totals.forbidden,
    chance: band.totals.chance.in_lowest_terms(),
    risk_share: band.totals.risk_share.in_lowest_terms(),
    risk_if_so: band.risk_if_so?.in_lowest_terms(),
  })

  expect lines == model.breakdown(ring, has_all_rows)
}

test "the findings and the rule decide where the bands start and end" {
  ring = "bolts 6\nchance 1%\nforbid 2 in 2\n"
  expect spans(of(ring_file.parse(ring), false)) == [(0, 0), (1, 1), (2, 2), (3, 3), (4, 6)]
  expect spans(of(ring_file.parse(ring + "weak 6-1\nsound 3"), false)) == [(2, 5)]
  expect spans(of(ring_file.parse(ring + "weak 1\nsound 2 4 6"), false)) == [(1, 1), (2, 2), (3, 3)]
  expect spans(of(ring_file.parse(ring + "sound 1-6"), false)) == [(0, 0)]
  expect spans(of(ring_file.parse(ring + "weak 1-6"), false)) == [(6, 6)]
}

test "a large ring's bands add up to its risk" {
  ring = ring_file.parse("bolts 60\nchance 3%\nchance 1/7 at 58-2\nweak 9\nsound 20\nforbid 3 in 7")
  var total = Nat.zero()
  for band in of(ring, each(false, true)) { total = total.add(band.totals.risk_share.yes) }
  expect total == risk.overall(ring).yes
}
