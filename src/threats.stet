// Checks a pattern one bolt at a time, remembering only what can still break a rule. A *window* is
// a run of as many neighbors as a rule spans. Each rule has one that starts at every bolt.
part proofs/threats

import ./meaning { has_cluster, is_broken_at, weak_between }
import ./ring { Ring, Rule }

// A window that breaks its rule if `needed` more of its bolts are weak.
pub data Threat { first: Int, width: Int, needed: Int } where needed >= 1

// Takes the threats that the bolts before `at` have left, which at position 0 is an empty list.
// Returns those that are left after this bolt, or none if it completes a forbidden cluster or
// contradicts its finding.
pub fn after_bolt(ring: Ring, threats: [Threat], at: Int, is_weak: Bool) -> List<Threat>? {
  require 0 <= at < ring.bolts.size
  claim follows(ring, threats, at, is_weak, result)

  // Such a pattern weighs nothing, but following it would double the work for each inspected bolt.
  if not ring.bolts[at].may_be(is_weak) { return none }

  size = ring.bolts.size
  met = first_met_at(ring, at)
  proof meeting_windows(ring, threats, met, at)
  open = threats + met
  var left = List<Threat>()
  for index, threat in open {
    invariant every pattern: [Bool] {
      if pattern.size == size and pattern[at] == is_weak {
        any_filled(open[..index], pattern, at) == any_filled(left, pattern, at + 1)
      }
    }

    needed = threat.needed - Int(is_weak and threat.covers(at, size))
    if needed <= 0 { return none }

    // Forgetting a window that can't be filled is what lets many patterns leave the same threats.
    if needed <= threat.bolts_from(at + 1, size) { left.push(Threat { ..threat, needed }) }
  }

  left
}

// Returns true if the bolts that have been found weak break a rule by themselves.
pub fn is_already_broken(ring: Ring) -> Bool {
  claim result == has_cluster(ring.rules, ring.bolts.map(bolt => bolt is :found_weak))

  spec pattern = ring.bolts.map(bolt => bolt is :found_weak)
  var threats = List<Threat>()
  for at, bolt in ring.bolts {
    invariant will_break(ring, threats, pattern, at) == has_cluster(ring.rules, pattern)

    threats = after_bolt(ring, threats, at, bolt is :found_weak) else return true
  }

  false
}

// Returns the windows whose lowest position is `at`. That's 0 for each one that wraps around, so it
// stays a threat until the last bolts are known.
fn first_met_at(ring: Ring, at: Int) -> List<Threat> {
  require 0 <= at < ring.bolts.size
  claim has_only_windows(result, ring.rules, ring.bolts.size, at)
  claim every rule in ring.rules {
    has_windows(result, rule, ring.bolts.size, at, ring.bolts.size)
  }

  size = ring.bolts.size
  var met = List<Threat>()
  for rule in ring.rules {
    if at + rule.width <= size {
      met.push(Threat { first: at, width: rule.width, needed: rule.weak })
    }

    if at > 0 { continue }
    for first in size - rule.width + 1..size {
      met.push(Threat { first, width: rule.width, needed: rule.weak })
    }
  }

  met
}

fn Threat.covers(self, at: Int, ring_size: Int) -> Bool {
  end = @first + @width
  @first <= at < end or at < end - ring_size
}

// Counts the window's bolts at positions from `at` up.
fn Threat.bolts_from(self, at: Int, ring_size: Int) -> Int {
  end = @first + @width
  before_wrapping = max(min(end, ring_size) - max(@first, at), 0)
  after_wrapping = max(end - ring_size - at, 0)
  before_wrapping + after_wrapping
}
