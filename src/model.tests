// A slow, plain model of SPEC.md, which looks at every pattern. It calls none of the program's
// logic.
import big { Nat }
import ./chance { Chance }
import ./ring { Bolt, Ring, Rule }

pub const max_bolts = 9

pub fn all_patterns(size: Int) -> List<List<Bool>> {
  List.filled_by(1 << size, bits => List.filled_by(size, at => ((bits >> at) & 1) == 1))
}

pub fn has_cluster(rules: [Rule], pattern: [Bool]) -> Bool {
  twice_around = pattern + pattern
  for rule in rules {
    for first in 0..pattern.size {
      neighbors = twice_around[first..first + rule.width]
      if neighbors.count(is_weak => is_weak) >= rule.weak { return true }
    }
  }

  false
}

pub fn all_rules(size: Int) -> List<Rule> {
  var rules = List<Rule>()
  for width in 1..=size {
    for weak in 1..=width { rules.push(Rule { weak, width }) }
  }

  rules
}

// Returns a ring whose bolts are each as likely to be weak as sound.
pub fn even_ring(size: Int, rules: [Rule]) -> Ring {
  Ring { bolts: List.filled(size, uninspected(1, 1)), rules }
}

type Digit = Int where 0 <= it <= 9
type BoltSketch = open(Digit, Digit) | unlikely(u32) | weak | sound

// Values that a test can generate, from which any small ring can be made.
pub data Sketch {
  missing_bolts: Digit,
  bolts: [BoltSketch; max_bolts],
  rule: (u8, u8),
  more_rules: [(u8, u8)?; 2],
}

pub fn Sketch.ring(self) -> Ring {
  size = max_bolts - @missing_bolts % max_bolts
  var rules = [sketched_rule(@rule, size)].list()
  for rule in @more_rules {
    if rule is some(numbers) { rules.push(sketched_rule(numbers, size)) }
  }

  Ring { bolts: @bolts[..size].map(bolt => bolt.bolt()), rules }
}

// One bolt of any kind, and then some that were found weak, and some that were found sound.
data Stretch { bolt: BoltSketch, weak: Int where 0 <= it <= 2, sound: Digit }

// The same for a ring of up to 72 bolts, of which at most six are uninspected.
pub data LongSketch { stretches: [Stretch; 6], turn: u8, spare_weak: Digit, width: u8 }

// The rule asks for a few more weak bolts than any window has been found to have, if it has room.
pub fn LongSketch.ring(self) -> Ring {
  unturned = @stretches.flat_map(
    stretch => [stretch.bolt.bolt()]
      + List.filled(stretch.weak, Bolt.found_weak)
      + List.filled(stretch.sound, Bolt.found_sound)
  )

  turn = Int(@turn) % unturned.size
  bolts = unturned[turn..] + unturned[..turn]
  width = (Int(@width) + 19) % bolts.size + 1
  found = bolts.map(bolt => bolt is :found_weak)
  var weak = 1
  while weak < width and has_cluster([Rule { weak, width }], found) { weak += 1 }
  Ring { bolts, rules: [Rule { weak: min(weak + @spare_weak % 4, width), width }] }
}

// Up to four bolts of any ring.
pub data FewPositions { picks: [u8?; 4] }

// The same position may come more than once.
pub fn FewPositions.on(self, ring: Ring) -> List<Int> {
  @picks.filter_map(pick => Int(try pick) % ring.bolts.size)
}

pub fn with_unreachable(ring: Ring, positions: FewPositions) -> Ring {
  Ring { ..ring, unreachable: Set.of(positions.on(ring)) }
}

// A due bolt may have been inspected or be unreachable.
pub fn with_due(ring: Ring, positions: FewPositions) -> Ring {
  Ring { ..ring, due: Set.of(positions.on(ring)) }
}

// Generated numbers are often 0. That stands for "3 in 4" and not "1 in 1", which says little.
fn sketched_rule(numbers: (u8, u8), size: Int) -> Rule {
  width = (Int(numbers.0) + 3) % size + 1
  Rule { weak: (Int(numbers.1) + 2) % width + 1, width }
}

fn BoltSketch.bolt(self) -> Bolt {
  match self {
    :open(0, 0) => uninspected(1, 9)
    :open(yes, no) => uninspected(u64(yes), u64(no))
    :unlikely(no) => uninspected(1, no)
    :weak => :found_weak
    :sound => :found_sound
  }
}

fn uninspected(yes: u64, no: u64) -> Bolt {
  :uninspected(Chance { yes: Nat.from_u64(yes), no: Nat.from_u64(no) })
}

pub fn fitting_patterns(ring: Ring) -> List<List<Bool>> {
  var patterns: List<List<Bool>> = [[]]
  for bolt in ring.bolts {
    patterns = patterns.flat_map(start => match bolt {
      :uninspected(_) => [start + [false], start + [true]].list()
      :found_weak => [start + [true]].list()
      :found_sound => [start + [false]].list()
    })
  }

  patterns
}

// Returns the chance that the ring's pattern passes a test, in lowest terms.
pub fn chance_that(ring: Ring, passes: fn([Bool]) -> Bool) -> Chance {
  chance_among(ring, fitting_patterns(ring), passes) else panic("some pattern is possible")
}

// The same, supposing that the pattern is one of these. It's none if they have no chance.
fn chance_among(ring: Ring, patterns: [List<Bool>], passes: fn([Bool]) -> Bool) -> Chance? {
  var yes = Nat.zero(), no = Nat.zero()
  for pattern in patterns {
    var weight = Nat.from_u64(1)
    for at, bolt in ring.bolts {
      if bolt is :uninspected(odds) {
        weight = weight.mul(if pattern[at] { odds.yes } else { odds.no })
      }
    }

    if passes(pattern) { yes = yes.add(weight) } else { no = no.add(weight) }
  }

  if yes.is_zero() and no.is_zero() { return none }
  Chance { yes, no }.in_lowest_terms()
}

pub fn risk(ring: Ring) -> Chance {
  chance_that(ring, pattern => has_cluster(ring.rules, pattern))
}

pub fn risk_after_finding(ring: Ring, at: Int, finding: Bolt) -> Chance {
  var bolts = ring.bolts
  bolts[at] = finding
  risk(Ring { bolts, rules: ring.rules })
}

pub data Line {
  fewest: Int,
  most: Int,
  patterns: Nat,
  forbidden: Nat,
  chance: Chance,
  risk_share: Chance,
  risk_if_so: Chance?,
}

pub fn breakdown(ring: Ring, has_all_rows: Bool) -> List<Line> {
  patterns = fitting_patterns(ring)
  counts = Set.of(patterns.map(weak_in)).keys().sorted()
  safe_counts = patterns.filter(pattern => not has_cluster(ring.rules, pattern)).map(weak_in)
  alone = counts.filter(weak => has_all_rows or safe_counts.has(weak))
  together = counts.filter(weak => not alone.has(weak))

  var lines = alone.map(weak => line_for(ring, [weak]))
  if not together.is_empty() { lines.push(line_for(ring, together)) }
  lines
}

pub fn weak_in(pattern: [Bool]) -> Int { pattern.count(is_weak => is_weak) }

fn line_for(ring: Ring, counts: [Int]) -> Line {
  patterns = fitting_patterns(ring).filter(pattern => counts.has(weak_in(pattern)))
  forbidden = patterns.filter(pattern => has_cluster(ring.rules, pattern))
  Line {
    fewest: counts[0],
    most: counts[counts.size - 1],
    patterns: Nat.from_u64(u64(patterns.size)),
    forbidden: Nat.from_u64(u64(forbidden.size)),
    chance: chance_that(ring, pattern => counts.has(weak_in(pattern))),
    risk_share: chance_that(
      ring,
      pattern => counts.has(weak_in(pattern)) and has_cluster(ring.rules, pattern),
    ),
    risk_if_so: chance_among(ring, patterns, pattern => has_cluster(ring.rules, pattern)),
  }
}

pub data Suggestion { number: Int, if_sound: Chance, if_weak: Chance }

pub fn ranking(ring: Ring) -> List<Suggestion> {
  now = risk(ring)
  var useful = List<Suggestion>()
  for at, bolt in ring.bolts {
    if bolt is :found_weak | :found_sound or ring.unreachable.has(at) { continue }
    if_sound = risk_after_finding(ring, at, :found_sound)
    if if_sound == now { continue }
    if_weak = risk_after_finding(ring, at, :found_weak)
    useful.push(Suggestion { number: at + 1, if_sound, if_weak })
  }

  useful.sort_with((a, b) => (compare(a.if_sound, b.if_sound), a.number) < (0, b.number))
  useful
}

pub fn compare(a: Chance, b: Chance) -> Int { a.yes.mul(b.whole()).compare(b.yes.mul(a.whole())) }

pub data Step { check: Suggestion, why: Text }

pub fn plan(take ring: Ring, max_checks: Int) -> List<Step> {
  if max_checks == 0 { return [] }
  step = next_step(ring) else return []
  ring.bolts[step.check.number - 1] = :found_sound
  [step] + plan(ring, max_checks - 1)
}

fn next_step(ring: Ring) -> Step? {
  waiting =
    ring.due.keys().filter(at => ring.bolts[at] is :uninspected(_) and not ring.unreachable.has(at))
  at = waiting.first() else return Step { check: try ranking(ring).first(), why: "best" }
  check = Suggestion {
    number: at + 1,
    if_sound: risk_after_finding(ring, at, :found_sound),
    if_weak: risk_after_finding(ring, at, :found_weak),
  }

  Step { check, why: "due" }
}

// Returns the first rule that puts the ring over README.md's limit on the number of ways.
pub fn first_costly_rule(ring: Ring) -> Rule? {
  if ring.bolts.count(bolt => bolt is :uninspected(_)) <= 24 { return none }
  var replaced = ring.bolts
  for at, bolt in ring.bolts {
    if ring.acceptable_risk is not none and bolt is :found_weak and not ring.unreachable.has(at) {
      replaced[at] = :found_sound
    }
  }

  for rule in ring.rules {
    if rule.width == ring.bolts.size { continue }
    for twice_around in [ring.bolts + ring.bolts, replaced + replaced] {
      for first in 0..ring.bolts.size {
        if ways_by_count(twice_around[first..first + rule.width])[rule.weak - 1] > 5000 {
          return rule
        }
      }
    }
  }

  none
}

// Counts the patterns that fit these bolts, for each number of weak ones.
fn ways_by_count(bolts: [Bolt]) -> List<Int> {
  var ways: List<Int> = [1]
  for bolt in bolts {
    var next = List.filled(ways.size + 1, 0)
    for weak, count in ways {
      if bolt is not :found_weak { next[weak] += count }
      if bolt is not :found_sound { next[weak + 1] += count }
    }

    ways = next
  }

  ways
}

// Writes a file for the ring. It goes around from the position `start`, and gives neighbors that
// are alike as a range, so that one may cross the point where numbering starts. A ring
// doesn't keep how often a bolt was listed as due, so `due` gives those lines.
pub fn file_for(ring: Ring, start: Size, due: [Int] = []) -> Text {
  size = ring.bolts.size
  var text = "bolts {size}\n"
  numbers = List.filled_by(size, step => (start + step) % size + 1)
  for run in numbers.chunks_by(number => ring.bolts[number - 1]) {
    range = range_for(run, size)
    text.add(match ring.bolts[run[0] - 1] {
      :uninspected(weakness) => "chance {fraction(weakness)} at {range}\n"
      :found_weak => "weak {range}\n"
      :found_sound => "sound {range}\n"
    })
  }

  for rule in ring.rules { text.add("forbid {rule.weak} in {rule.width}\n") }
  for at in ring.unreachable { text.add("unreachable {at + 1}\n") }
  for at in due { text.add("due {at + 1}\n") }
  if ring.acceptable_risk is some(limit) { text.add("accept {fraction(limit)}\n") }
  text
}

// One that crosses the start and covers most of the ring has to be written in two parts.
fn range_for(numbers: [Int], ring_size: Int) -> Text {
  (first, last) = (numbers[0], numbers[numbers.size - 1])
  if first == last { return "{first}" }
  if last < first and numbers.size > ring_size / 2 { return "{first}-{ring_size} 1-{last}" }
  "{first}-{last}"
}

pub fn fraction(value: Chance) -> Text { "{value.yes}/{value.whole()}".trim_suffix("/1") }
