// Checks a pattern one bolt at a time, remembering only what can still break a rule. A *window* is
// a run of as many neighbors as a rule spans. Each rule has one that starts at every bolt, apart
// from a rule that's as wide as the ring. That limits the total, which leeway.stet keeps count of.
part proofs/threats

import ./meaning { has_cluster, is_broken_at, weak_between }
import ./ring { Bolt, Ring, Rule }

// A window that breaks its rule if `needed` of its `undecided` bolts are weak. Those are the
// uninspected ones that are still to come, since all its findings are counted from the start.
pub data Threat { first: Int, width: Int, needed: Int, undecided: Int }

fn Threat.new(bolts: [Bolt], rule: Rule, first: Int) -> Threat {
  require 0 <= first < bolts.size, rule.width <= bolts.size
  claim result.is_window(bolts, rule, first)

  end = first + rule.width
  var needed = Int(rule.weak), undecided = 0
  for at in first..end {
    // Each count so far and the rest of the window make up the whole window's.
    invariant needed - weak_between(found_weak(bolts), at, end)
      == rule.weak - weak_between(found_weak(bolts), first, end)
    invariant undecided + weak_between(uninspected(bolts), at, end)
      == weak_between(uninspected(bolts), first, end)

    match bolts[if at < bolts.size { at } else { at - bolts.size }] {
      :uninspected(_) => undecided += 1
      :found_weak => needed -= 1
      :found_sound => {}
    }
  }

  Threat { first, width: rule.width, needed, undecided }
}

// Takes the threats that the bolts before `at` have left, which at position 0 is an empty list.
// Returns those that are left after this bolt, or none if it completes a forbidden cluster or
// contradicts its finding.
pub fn after_bolt(ring: Ring, threats: [Threat], at: Int, is_weak: Bool) -> List<Threat>? {
  require 0 <= at < ring.bolts.size
  claim follows(ring, threats, at, is_weak, result)

  // Such a pattern weighs nothing, but following it would double the work for each inspected bolt.
  if not ring.bolts[at].may_be(is_weak) { return none }

  size = ring.bolts.size
  met = first_met_at(ring, at)
  proof meeting_windows(ring, threats, met, at)
  open = threats + met
  var left = List<Threat>()
  left.reserve(open.size)
  for index, threat in open {
    invariant if are_live(ring, threats, at) { are_live(ring, left, at + 1) }
    invariant every pattern: [Bool] {
      if are_live(ring, threats, at)
          and pattern.size == size
          and fits(ring, pattern)
          and pattern[at] == is_weak {
        any_filled(ring, open[..index], pattern, at) == any_filled(ring, left, pattern, at + 1)
      }
    }

    next = threat.after(ring, at, is_weak)
    if next.needed <= 0 { return none }

    // Forgetting a window that can't be filled is what lets many patterns leave the same threats.
    if next.needed <= next.undecided { left.push(next) }
  }

  left
}

// Returns the windows whose lowest position is `at`. That's 0 for each one that wraps around, so it
// stays a threat until the last bolts are known.
fn first_met_at(ring: Ring, at: Int) -> List<Threat> {
  require 0 <= at < ring.bolts.size
  claim has_only_windows(result, ring, at)
  claim every rule in ring.rules { has_windows(result, ring.bolts, rule, at) }

  size = ring.bolts.size
  var met = List<Threat>()
  for rule in ring.rules {
    if rule.width == size { continue }
    if at + rule.width <= size { met.push(Threat(ring.bolts, rule, at)) }
    if at > 0 { continue }
    for first in size - rule.width + 1..size { met.push(Threat(ring.bolts, rule, first)) }
  }

  met
}

fn Threat.after(self, ring: Ring, at: Int, is_weak: Bool) -> Threat {
  require 0 <= at < ring.bolts.size
  claim if @is_up_to_date(ring, at) { result.is_up_to_date(ring, at + 1) }
  claim every pattern: [Bool] {
    if pattern.size == ring.bolts.size and fits(ring, pattern) and pattern[at] == is_weak {
      result.is_filled(ring, pattern, at + 1) == @is_filled(ring, pattern, at)
    }
  }

  if ring.bolts[at] is not :uninspected(_) or not @covers(at, ring.bolts.size) { return self }
  Threat { ..self, needed: @needed - Int(is_weak), undecided: @undecided - 1 }
}

fn Threat.covers(self, at: Int, ring_size: Int) -> Bool {
  end = @first + @width
  @first <= at < end or at < end - ring_size
}
