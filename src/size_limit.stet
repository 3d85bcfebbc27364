// Decides whether a ring is too large to answer, without doing any of the costly work.
part proofs/size_limit

import ./ring { Bolt, Ring, Rule }

const max_bolts = 10_000
const max_ways = 5_000

// A ring with no more than this many left to inspect may have any rule.
const few_uninspected = 24

pub type TooLarge = size(Size) | rule(Rule)

pub fn TooLarge.message(self) -> Text {
  match self {
    :size(size) => "a ring of {size} bolts is too large, as the limit is {max_bolts}"
    :rule(rule) => "the ring is too large for the rule {rule.weak} in {rule.width}"
  }
}

pub fn check_size(size: Size) {
  claim fails == (size > 10_000)

  if size > max_bolts { fail TooLarge.size(size) }
}

pub fn first_costly_rule(ring: Ring) -> Rule? {
  claim (result is not none)
    == (has_many_uninspected(ring.bolts) and ring.rules.any(rule => is_refusable(rule, ring)))
  claim if result is some(named) {
    ring.rules.first_where(rule => is_refusable(rule, ring)) == named
  }

  if ring.bolts.count(bolt => bolt is :uninspected(_)) <= few_uninspected { return none }

  // A work order starts from this ring, whose windows may have more ways than they do now.
  replaced = ring.after_replacements()
  ring.rules.first_where(
    rule => is_costly(rule, ring.bolts)
      or (ring.acceptable_risk is not none and is_costly(rule, replaced.bolts))
  )
}

pub proof fn rotation_keeps_refusal(ring: Ring, turned: Ring, steps: Int) {
  require turned.is_full_rotation_of(ring, steps)
  claim (first_costly_rule(turned) is none) == (first_costly_rule(ring) is none)

  replaced = once_replaced(ring)
  prove every rule in ring.rules { is_refusable(rule, turned) == is_refusable(rule, ring) } by {
    rotation_adds_no_window(rule, replaced, once_replaced(turned), steps)
    rotation_adds_no_window(rule, once_replaced(turned), replaced, ring.bolts.size - steps)
    rotation_adds_no_window(rule, ring.bolts, turned.bolts, steps)
    rotation_adds_no_window(rule, turned.bolts, ring.bolts, ring.bolts.size - steps)
  }
}

pub proof fn a_finding_causes_no_refusal(ring: Ring, checked: Ring, at: Int, finding: Bolt) {
  require 0 <= at < ring.bolts.size, ring.bolts[at] is :uninspected(_)
  require checked.rules == ring.rules, checked.bolts == ring.bolts.with_item_at(at, finding)
  require checked.unreachable == ring.unreachable, checked.acceptable_risk == ring.acceptable_risk
  claim if first_costly_rule(ring) is none { first_costly_rule(checked) is none }

  prove every rule in ring.rules {
    if is_refusable(rule, checked) { is_refusable(rule, ring) }
  } by {
    findings_keep_within_limit(rule, once_replaced(ring), once_replaced(checked))
    findings_keep_within_limit(rule, ring.bolts, checked.bolts)
  }
}

// Returns true if some window has too many ways to be one weak bolt short of breaking the rule.
fn is_costly(rule: Rule, bolts: [Bolt]) -> Bool {
  claim result == is_over_limit(rule, bolts)

  if rule.width >= bolts.size { return false }

  var uninspected = bolts[..rule.width].count(bolt => bolt is :uninspected(_))
  var found_weak = bolts[..rule.width].count(bolt => bolt is :found_weak)
  for first, leaving in bolts {
    invariant uninspected == uninspected_in(window(bolts, first, rule.width))
    invariant found_weak == found_weak_in(window(bolts, first, rule.width))
    invariant every earlier in 0..first {
      ways_to_hold(window(bolts, earlier, rule.width), rule.weak - 1) <= max_ways
    }

    proof ways_are_orders(window(bolts, first, rule.width), rule.weak - 1)
    if has_too_many_ways(uninspected, rule.weak - 1 - found_weak) { return true }

    proof window_slides(bolts, first, rule.width)
    entering = bolts[(first + rule.width) % bolts.size]
    uninspected += Int(entering is :uninspected(_)) - Int(leaving is :uninspected(_))
    found_weak += Int(entering is :found_weak) - Int(leaving is :found_weak)
  }

  false
}

// Counts the ways to choose `weak` of the uninspected bolts. The count only grows, so it stops at
// the limit, long before it could overflow.
fn has_too_many_ways(uninspected: Int, weak: Int) -> Bool {
  claim result == (orders(weak, uninspected - weak) > max_ways)

  proof kinds_can_swap(weak, uninspected - weak)
  fewer = min(weak, uninspected - weak)
  more = uninspected - fewer
  var ways = 1
  for chosen in 0..fewer {
    invariant if fewer >= 0 { ways == orders(chosen, more) and ways <= max_ways }

    proof one_more_thing(chosen, more)
    proof orders_grow(chosen + 1, fewer, more)
    ways = ways * (more + chosen + 1) / (chosen + 1)
    if ways > max_ways { return true }
  }

  false
}
