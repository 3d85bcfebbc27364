// Decides whether a ring is too large to answer, without doing any of the costly work.
import ./ring { Bolt, Ring, Rule }

const max_bolts = 10_000
const max_ways = 5_000

// A ring with no more than this many left to inspect may have any rule.
const few_uninspected = 24

pub type TooLarge = size(Size) | rule(Rule)

pub fn TooLarge.message(self) -> Text {
  match self {
    :size(size) => "a ring of {size} bolts is too large, as the limit is {max_bolts}"
    :rule(rule) => "the ring is too large for the rule {rule.weak} in {rule.width}"
  }
}

pub fn check_size(size: Size) {
  claim fails == (size > 10_000)

  if size > max_bolts { fail TooLarge.size(size) }
}

pub fn first_costly_rule(ring: Ring) -> Rule? {
  if ring.bolts.count(bolt => bolt is :uninspected(_)) <= few_uninspected { return none }
  ring.rules.first_where(rule => is_costly(rule, ring.bolts))
}

// Returns true if some window has too many ways to be one weak bolt short of breaking the rule.
fn is_costly(rule: Rule, bolts: [Bolt]) -> Bool {
  if rule.width >= bolts.size { return false }

  var uninspected = bolts[..rule.width].count(bolt => bolt is :uninspected(_))
  var found_weak = bolts[..rule.width].count(bolt => bolt is :found_weak)
  for first, leaving in bolts {
    if has_too_many_ways(uninspected, rule.weak - 1 - found_weak) { return true }

    entering = bolts[(first + rule.width) % bolts.size]
    uninspected += Int(entering is :uninspected(_)) - Int(leaving is :uninspected(_))
    found_weak += Int(entering is :found_weak) - Int(leaving is :found_weak)
  }

  false
}

// Counts the ways to choose `weak` of the uninspected bolts. The count only grows, so it stops at
// the limit, long before it could overflow.
fn has_too_many_ways(uninspected: Int, weak: Int) -> Bool {
  fewer = min(weak, uninspected - weak)
  more = uninspected - fewer
  var ways = 1
  for chosen in 0..fewer {
    ways = ways * (more + chosen + 1) / (chosen + 1)
    if ways > max_ways { return true }
  }

  false
}
