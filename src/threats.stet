// Checks a pattern one bolt at a time, remembering only what can still break a rule. A *window* is
// a run of as many neighbors as a rule spans. Each rule has one that starts at every bolt, apart
// from a rule that's as wide as the ring. Callers keep count of the total for that.
part proofs/threats

import ./meaning { has_cluster, is_broken_at, weak_between }
import ./ring { Bolt, Ring, Rule }

// A window that breaks its rule if `needed` of its `undecided` bolts are weak. Those are the
// uninspected ones that are still to come, since all its findings are counted from the start.
pub data Threat { first: Int, width: Int, needed: Int, undecided: Int }

fn Threat.new(bolts: [Bolt], rule: Rule, first: Int) -> Threat {
  var needed = Int(rule.weak), undecided = 0
  for at in first..first + rule.width {
    match bolts[if at < bolts.size { at } else { at - bolts.size }] {
      :uninspected(_) => undecided += 1
      :found_weak => needed -= 1
      :found_sound => {}
    }
  }

  Threat { first, width: rule.width, needed, undecided }
}

// Takes the threats that the bolts before `at` have left, which at position 0 is an empty list.
// Returns those that are left after this bolt, or none if it completes a forbidden cluster or
// contradicts its finding.
pub fn after_bolt(ring: Ring, threats: [Threat], at: Int, is_weak: Bool) -> List<Threat>? {
  require 0 <= at < ring.bolts.size
  claim follows(ring, threats, at, is_weak, result)

  // Such a pattern weighs nothing, but following it would double the work for each inspected bolt.
  if not ring.bolts[at].may_be(is_weak) { return none }

  size = ring.bolts.size
  met = first_met_at(ring, at)
  proof meeting_windows(ring, threats, met, at)
  open = threats + met
  var left = List<Threat>()
  left.reserve(open.size)
  for index, threat in open {
    invariant every pattern: [Bool] {
      if pattern.size == size and pattern[at] == is_weak {
        any_filled(open[..index], pattern, at) == any_filled(left, pattern, at + 1)
      }
    }

    is_decided_here = ring.bolts[at] is :uninspected(_) and threat.covers(at, size)
    needed = threat.needed - Int(is_decided_here and is_weak)
    undecided = threat.undecided - Int(is_decided_here)
    if needed <= 0 { return none }

    // Forgetting a window that can't be filled is what lets many patterns leave the same threats.
    if needed <= undecided { left.push(Threat { ..threat, needed, undecided }) }
  }

  left
}

// Returns true if the bolts that have been found weak break a rule by themselves.
pub fn is_already_broken(ring: Ring) -> Bool {
  claim result == has_cluster(ring.rules, ring.bolts.map(bolt => bolt is :found_weak))

  spec pattern = ring.bolts.map(bolt => bolt is :found_weak)
  var threats = List<Threat>()
  for at, bolt in ring.bolts {
    invariant will_break(ring, threats, pattern, at) == has_cluster(ring.rules, pattern)

    threats = after_bolt(ring, threats, at, bolt is :found_weak) else return true
  }

  ring.bolts.count(bolt => bolt is :found_weak) > ring.most_weak()
}

// Returns the windows whose lowest position is `at`. That's 0 for each one that wraps around, so it
// stays a threat until the last bolts are known.
fn first_met_at(ring: Ring, at: Int) -> List<Threat> {
  require 0 <= at < ring.bolts.size
  claim has_only_windows(result, ring.rules, ring.bolts.size, at)
  claim every rule in ring.rules {
    has_windows(result, rule, ring.bolts.size, at, ring.bolts.size)
  }

  size = ring.bolts.size
  var met = List<Threat>()
  for rule in ring.rules {
    if rule.width == size { continue }
    if at + rule.width <= size { met.push(Threat(ring.bolts, rule, at)) }
    if at > 0 { continue }
    for first in size - rule.width + 1..size { met.push(Threat(ring.bolts, rule, first)) }
  }

  met
}

fn Threat.covers(self, at: Int, ring_size: Int) -> Bool {
  end = @first + @width
  @first <= at < end or at < end - ring_size
}
