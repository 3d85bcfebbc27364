import ./chance { Chance }
import ./model { FewPositions }

fn is_refused(size: Int, weak: Size, width: Size) -> Bool {
  first_costly_rule(model.even_ring(size, [Rule { weak, width }])) is not none
}

test is_refused {
  48, 8, 20          => true
  25, 6, 16          => false  // 4,368 ways
  25, 6, 17          => true   // 6,188 ways
  24, 12, 23         => false  // only 24 uninspected
  25, 12, 24         => true
  25, 12, 25         => false  // as wide as the ring
  10_000, 2, 5000    => false  // just 5,000 ways
  10_000, 2, 5001    => true
  10_000, 5000, 5000 => false
  10_000, 5001, 5001 => true
  10_000, 1, 9999    => false
  10_000, 5000, 9999 => true  // far more ways than an Int holds
}

// Each window has 16 uninspected bolts, which have 8,008 ways to hold six weak, and 4,368 for five.
test "a bolt found weak is one of those that a window holds, wherever numbering starts" {
  rule = Rule { weak: 7, width: 17 }
  turn = each(0..17)
  finding = each(Bolt.found_weak, Bolt.found_sound)
  var ring = model.even_ring(34, [rule])
  for at in [turn, turn + 17] { ring.bolts[at] = finding }
  expect (first_costly_rule(ring) == rule) == (finding is :found_sound)
}

test "one costly window is enough, wherever it is" {
  rule = Rule { weak: 6, width: 17 }
  before = each(0..27)
  var ring = model.even_ring(27, [rule])
  for at in [before, (before + 18) % 27] { ring.bolts[at] = :found_sound }
  expect first_costly_rule(ring) == rule
}

data Finding { at: u8, is_weak: Bool }

fn Finding.added_to(self, take ring: Ring) -> Ring {
  at = Int(@at) % ring.bolts.size
  if ring.bolts[at] is :uninspected(_) {
    ring.bolts[at] = if @is_weak { :found_weak } else { :found_sound }
  }

  ring
}

// A ring of 25 to 48 bolts. Generated numbers are often 0, which here is a rule near the limit.
data NearLimit { more_bolts: u8, rules: [(u8, u8); 2] }

fn NearLimit.ring(self) -> Ring {
  size = 25 + Int(@more_bolts) % 24
  model.even_ring(size, @rules.map(numbers => {
    width = (Int(numbers.0) + 15) % size + 1
    Rule { weak: (Int(numbers.1) + 5) % width + 1, width }
  }))
}

test "as findings are added, the rule that's refused is the model's" (
  sketch: NearLimit,
  findings: [Finding; 16],
) {
  var ring = sketch.ring()
  for finding in findings {
    expect first_costly_rule(ring) == model.first_costly_rule(ring)
    ring = finding.added_to(ring)
  }
}

test "with an acceptable risk and bolts out of reach, the rule that's refused is the model's" (
  sketch: NearLimit,
  findings: [Finding; 16],
  unreachable: FewPositions,
) {
  var ring = model.with_unreachable(sketch.ring(), unreachable)
  ring.acceptable_risk = Chance.known(false)
  for finding in findings {
    expect first_costly_rule(ring) == model.first_costly_rule(ring)
    ring = finding.added_to(ring)
  }
}
