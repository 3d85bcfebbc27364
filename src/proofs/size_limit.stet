// What the limit on a rule means, and why a window's two counts are enough to decide it.
part of size_limit

// The numbers are written out, so that a slip in a constant doesn't change the claims too.
spec fn has_many_uninspected(bolts: [Bolt]) -> Bool { uninspected_in(bolts) > 24 }

spec fn is_refusable(rule: Rule, ring: Ring) -> Bool {
  is_over_limit(rule, ring.bolts)
    or (ring.acceptable_risk is not none and is_over_limit(rule, once_replaced(ring)))
}

spec fn once_replaced(ring: Ring) -> [Bolt] {
  range_list(0, ring.bolts.size).map(at => {
    bolt = ring.bolts.get(at) else Bolt.found_sound
    if bolt is :found_weak and not ring.unreachable.has(at) { Bolt.found_sound } else { bolt }
  })
}

spec fn is_over_limit(rule: Rule, bolts: [Bolt]) -> Bool {
  rule.width < bolts.size and any first in 0..bolts.size {
    ways_to_hold(window(bolts, first, rule.width), rule.weak - 1) > 5000
  }
}

spec fn window(bolts: [Bolt], first: Int, width: Int) -> [Bolt] {
  if 0 <= first <= bolts.size and 0 <= width <= bolts.size {
    (bolts + bolts)[first..first + width]
  } else {
    []
  }
}

// Counts the patterns of these bolts that fit their findings, and have exactly `weak` weak ones.
spec fn ways_to_hold(bolts: [Bolt], weak: Int) -> Int {
  claim result >= 0

  last = bolts.last() else return Int(weak == 0)
  rest = bolts[..bolts.size - 1]
  match last {
    :uninspected(_) => ways_to_hold(rest, weak) + ways_to_hold(rest, weak - 1)
    :found_weak => ways_to_hold(rest, weak - 1)
    :found_sound => ways_to_hold(rest, weak)
  }
}

spec fn uninspected_in(bolts: [Bolt]) -> Int { bolts.count(bolt => bolt is :uninspected(_)) }

spec fn found_weak_in(bolts: [Bolt]) -> Int { bolts.count(bolt => bolt is :found_weak) }

// Counts the ways to put `a` things of one kind and `b` of another in a row.
spec fn orders(a: Int, b: Int) -> Int {
  decreases a + b
  claim result >= 0

  if a < 0 or b < 0 { return 0 }
  if a == 0 or b == 0 { return 1 }
  orders(a - 1, b) + orders(a, b - 1)
}

proof fn ways_are_orders(bolts: [Bolt], weak: Int) {
  decreases bolts.size

  spec more_weak = weak - found_weak_in(bolts)
  claim ways_to_hold(bolts, weak) == orders(more_weak, uninspected_in(bolts) - more_weak)

  if bolts.size > 0 {
    ways_are_orders(bolts[..bolts.size - 1], weak)
    ways_are_orders(bolts[..bolts.size - 1], weak - 1)
  }
}

proof fn kinds_can_swap(a: Int, b: Int) {
  decreases a + b
  claim orders(a, b) == orders(b, a)

  if a > 0 and b > 0 {
    kinds_can_swap(a - 1, b)
    kinds_can_swap(a, b - 1)
  }
}

proof fn orders_grow(fewer: Int, a: Int, b: Int) {
  require 0 <= fewer <= a
  decreases a
  claim orders(fewer, b) <= orders(a, b)

  if fewer < a { orders_grow(fewer, a - 1, b) }
}

proof fn one_more_thing(a: Int, b: Int) {
  require a >= 0, b >= 0
  decreases a + b
  claim orders(a + 1, b) * (a + 1) == orders(a, b) * (a + b + 1)

  if a > 0 { one_more_thing(a - 1, b) }
  if b > 0 { one_more_thing(a, b - 1) }
}

proof fn window_slides(bolts: [Bolt], first: Int, width: Int) {
  require 0 <= first < bolts.size, 1 <= width < bolts.size

  spec before = window(bolts, first, width)
  spec after = window(bolts, first + 1, width)
  spec leaving = bolts[first]
  spec entering = bolts[(first + width) % bolts.size]
  claim uninspected_in(after)
    == uninspected_in(before) + Int(entering is :uninspected(_)) - Int(leaving is :uninspected(_))
  claim found_weak_in(after)
    == found_weak_in(before) + Int(entering is :found_weak) - Int(leaving is :found_weak)

  prove identical([leaving] + after, before + [entering])
}

proof fn rotation_adds_no_window(rule: Rule, bolts: [Bolt], turned: [Bolt], steps: Int) {
  require 0 <= steps <= bolts.size, turned == bolts[steps..] + bolts[..steps]
  claim if is_over_limit(rule, turned) { is_over_limit(rule, bolts) }

  prove every first in 0..bolts.size {
    window(turned, first, rule.width) == window(bolts, (first + steps) % bolts.size, rule.width)
  }
}

spec fn keeps_findings(before: [Bolt], after: [Bolt]) -> Bool {
  after.size == before.size
    and every at, bolt in before { bolt is :uninspected(_) or after[at] == bolt }
}

proof fn findings_add_no_ways(before: [Bolt], after: [Bolt], weak: Int) {
  require keeps_findings(before, after)
  decreases before.size
  claim ways_to_hold(after, weak) <= ways_to_hold(before, weak)

  if before.size > 0 {
    findings_add_no_ways(before[..before.size - 1], after[..after.size - 1], weak)
    findings_add_no_ways(before[..before.size - 1], after[..after.size - 1], weak - 1)
  }
}

proof fn findings_keep_within_limit(rule: Rule, before: [Bolt], after: [Bolt]) {
  require keeps_findings(before, after)
  claim if is_over_limit(rule, after) { is_over_limit(rule, before) }

  prove every first in 0..before.size {
    ways_to_hold(window(after, first, rule.width), rule.weak - 1)
      <= ways_to_hold(window(before, first, rule.width), rule.weak - 1)
  } by {
    findings_add_no_ways(
      window(before, first, rule.width),
      window(after, first, rule.width),
      rule.weak - 1,
    )
  }
}
