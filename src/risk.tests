import ./model { Sketch, weak_in }
import ./ring_file

fn risk_of(text: Str) -> Chance { overall(ring_file.parse(text)).in_lowest_terms() }

test "the risk is the model's" (sketch: Sketch) {
  ring = sketch.ring()
  expect overall(ring).in_lowest_terms() == model.risk(ring)
}

// The tenth Lucas number, 123, counts the rings of ten with no two weak bolts side by side.
test "the risk of two side by side on a ring of ten follows the Lucas numbers" {
  expect risk_of("bolts 10\nchance 1/2\nforbid 2 in 2") == chance.parse("{1024 - 123}/1024")
}

test "a cluster may cross the point where numbering starts" {
  expect risk_of("bolts 20\nchance 0\nchance 0.1 at 17 20 3\nforbid 3 in 7")
    == chance.parse("0.001")
  expect risk_of("bolts 20\nchance 0\nchance 0.1 at 17 20 4\nforbid 3 in 7") == chance.parse("0")
}

test "a pattern that breaks several rules is counted once" {
  ring = "bolts 30\nchance 10%\nforbid 2 in 5\n"
  expect risk_of(ring + "forbid 2 in 2\nforbid 3 in 7") == risk_of(ring)
}

test "rotating a ring that's too large for the model leaves its risk alone" {
  ring =
    ring_file.parse("bolts 25\nchance 3%\nchance 1/7 at 2 9-12\nweak 24\nsound 5\nforbid 3 in 7")
  by = each(1..25)
  expect overall(Ring { ..ring, bolts: ring.bolts[by..] + ring.bolts[..by] }) == overall(ring)
}

type FewWeak = Int where 0 <= it <= 5

// These rings are quick from the run of findings, and take minutes from the far side of the ring.
test "a ring is quick wherever its findings lie" (weak: FewWeak, start: u8) {
  ring = ring_file.parse("bolts 60\nforbid 5 in 15\nchance 2%\nsound 1-15")
  bolts = List.filled(weak, Bolt.found_weak) + ring.bolts[weak..]
  by = (Int(start) + 30) % 60
  expect overall(Ring { ..ring, bolts: bolts[by..] + bolts[..by] })
    == overall(Ring { ..ring, bolts })
}

test "each row of the breakdown is the model's" (sketch: Sketch) {
  ring = sketch.ring()
  rows = breakdown(ring)
  expect rows.size == ring.bolts.size + 1
  for weak, row in rows {
    patterns = model.fitting_patterns(ring).filter(pattern => weak_in(pattern) == weak)
    expect "{row.patterns}" == "{patterns.size}"
    expect "{row.forbidden}"
      == "{patterns.count(pattern => model.has_cluster(ring.rules, pattern))}"
    expect row.chance.in_lowest_terms()
      == model.chance_that(ring, pattern => weak_in(pattern) == weak)
    expect row.risk_share.in_lowest_terms() == model.chance_that(
      ring,
      pattern => weak_in(pattern) == weak and model.has_cluster(ring.rules, pattern),
    )
  }
}

// Kaplansky's formula: n / (n - k) * C(n - k, k) patterns of k weak bolts have none side by side.
test "the counts on a ring of 100 follow Kaplansky's formula" {
  rows = breakdown(ring_file.parse("bolts 100\nchance 1%\nforbid 2 in 2"))
  safe = rows.map(row => without(row.patterns, row.forbidden).decimal())
  expect safe[3] == "152000" and safe[30] == "79068200083062153040"
  expect safe[50] == "2" and safe[51] == "0"
  expect rows[2].risk_if_so()?.in_lowest_terms() == chance.parse("2/99")
}

test "a count that can't happen has no risk of its own" {
  rows = breakdown(ring_file.parse("bolts 3\nchance 0\nforbid 2 in 2"))
  expect rows[0].risk_if_so() == Chance.known(false) and rows[2].risk_if_so() is none
}

test "a large ring's breakdown adds up to its risk" {
  ring =
    ring_file.parse("bolts 60\nchance 3%\nchance 1/7 at 58-2\nweak 9\nforbid 3 in 7\nforbid 2 in 2")
  var total = Nat.zero()
  for row in breakdown(ring) { total = total.add(row.risk_share.yes) }
  expect total == overall(ring).yes
}

type Total = Int where 1 <= it <= 30

// The breakdown without the limit already has the answer: every pattern at or over the limit is
// forbidden, and the others are as they were.
test "any limit on the total forbids just the patterns that reach it" (limit: Total) {
  spaced = "bolts 30\nchance 2%\nchance 1/7 at 28-2\nweak 9\nforbid 3 in 6\n"
  limited = ring_file.parse(spaced + "forbid {limit} in 30")
  rows = breakdown(limited)
  var sum = Nat.zero()
  for weak, row in breakdown(ring_file.parse(spaced)) {
    expect rows[weak]
      == if weak < limit {
        row
      } else {
        Row { ..row, forbidden: row.patterns, risk_share: row.chance }
      }

    sum = sum.add(rows[weak].risk_share.yes)
  }

  expect overall(limited).yes == sum
  expect prospects(limited)[20] == prospect_at(limited, 20)
}

test "each prospect is the model's risk after that finding" (sketch: Sketch, pick: u8) {
  ring = sketch.ring()
  at = Int(pick) % ring.bolts.size
  found = prospects(ring)[at]
  expect (found is none) == (ring.bolts[at] is :found_weak | :found_sound)
  prospect = found else return
  expect prospect.at == at
  expect prospect.if_sound.in_lowest_terms() == model.risk_after_finding(ring, at, :found_sound)
  expect prospect.if_weak.in_lowest_terms() == model.risk_after_finding(ring, at, :found_weak)
}
