import ./chance { Chance }
import ./model { LongSketch, Sketch }
import ./ring_file

// Returns the findings in the order in which they'd be worked through.
fn findings_in_order(ring: Ring) -> List<Chance> {
  start = of(ring)
  (ring.bolts[start..] + ring.bolts[..start]).map(bolt => bolt.with_even_odds())
}

test "every rotation of a ring is worked through in the same order" (
  short: Sketch,
  long: LongSketch,
) {
  for ring in [short.ring(), long.ring()] {
    for by in 1..ring.bolts.size {
      turned = Ring { ..ring, bolts: ring.bolts[by..] + ring.bolts[..by] }
      expect findings_in_order(turned) == findings_in_order(ring)
    }
  }
}

test "the work starts at the longest run of findings, or else at a cluster that was found" {
  ring = "bolts 40\nforbid 3 in 7\nchance 2%\nsound 5-11 20-30\n"
  expect of(ring_file.parse(ring)) + 1 == 20
  expect of(ring_file.parse(ring + "weak 36 39 2")) + 1 == 36
}
