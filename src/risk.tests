import ./model { Sketch }
import ./ring_file

fn risk_of(text: Str) -> Chance { overall(ring_file.parse(text)).in_lowest_terms() }

test "the risk is the model's" (sketch: Sketch) {
  ring = sketch.ring()
  expect overall(ring).in_lowest_terms() == model.risk(ring)
}

// The tenth Lucas number, 123, counts the rings of ten with no two weak bolts side by side.
test "a known answer" {
  expect risk_of("bolts 10\nchance 1/2\nforbid 2 in 2") == chance.parse("{1024 - 123}/1024")
}

test "a cluster may cross the point where numbering starts" {
  expect risk_of("bolts 20\nchance 0\nchance 0.1 at 17 20 3\nforbid 3 in 7")
    == chance.parse("0.001")
  expect risk_of("bolts 20\nchance 0\nchance 0.1 at 17 20 4\nforbid 3 in 7") == chance.parse("0")
}

test "a pattern that breaks several rules is counted once" {
  ring = "bolts 30\nchance 10%\nforbid 2 in 5\n"
  expect risk_of(ring + "forbid 2 in 2\nforbid 3 in 7") == risk_of(ring)
}

test "rotating a ring that's too large for the model leaves its risk alone" {
  ring =
    ring_file.parse("bolts 25\nchance 3%\nchance 1/7 at 2 9-12\nweak 24\nsound 5\nforbid 3 in 7")
  by = each(1..25)
  expect overall(Ring { ..ring, bolts: ring.bolts[by..] + ring.bolts[..by] }) == overall(ring)
}
