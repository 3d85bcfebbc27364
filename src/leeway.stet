// Follows one pattern, a bolt at a time, under both kinds of rule. A rule that's narrower than the
// ring leaves threats. The rules that are as wide as the ring leave just one number, `spare`, which
// starts at their limit on the total, and falls by one for each weak bolt.
//
// For a single pattern, `Leeway.after` is all that enforces that limit. safe_paths.stet says how
// it's enforced where many patterns are followed at once.
import ./meaning { has_cluster }
import ./ring { Ring }
import ./threats { Threat, after_bolt, fits, follows, no_threats_at_first, summarizes }

// What the bolts so far leave for the others, which mustn't fill a threat, or have more than
// `spare` weak bolts among them.
pub data Leeway { threats: List<Threat>, spare: Size }

pub spec fn spare_after(ring: Ring, decided: [Bool]) -> Int {
  ring.allowed_total() - decided.count_of(true)
}

// The leeway is just what these bolts leave. It's only none if nothing safe can follow them.
pub spec fn is_left_by(leeway: Leeway?, ring: Ring, decided: [Bool]) -> Bool {
  left = leeway else return summarizes(ring, none, decided)
  summarizes(ring, left.threats, decided) and left.spare == spare_after(ring, decided)
}

// Returns the leeway before any bolt has been decided.
pub fn at_first(ring: Ring) -> Leeway {
  claim is_left_by(result, ring, [])

  proof no_threats_at_first(ring)
  Leeway { threats: [], spare: ring.allowed_total() }
}

// Returns what's left after the bolt at `at`, or none if that breaks a rule or contradicts its
// finding.
pub fn Leeway.after(self, ring: Ring, at: Int, is_weak: Bool) -> Leeway? {
  require 0 <= at < ring.bolts.size
  claim @leads_to(ring, at, is_weak, result)

  spare = try Size.of(@spare - Int(is_weak))
  Leeway { threats: try after_bolt(ring, @threats, at, is_weak), spare }
}

pub spec fn Leeway.leads_to(self, ring: Ring, at: Int, is_weak: Bool, after: Leeway?) -> Bool {
  if @spare < Int(is_weak) { return after is none }
  left = after else return follows(ring, @threats, at, is_weak, none)
  follows(ring, @threats, at, is_weak, left.threats) and left.spare == @spare - Int(is_weak)
}

// Returns true if the bolts that have been found weak break a rule by themselves.
pub fn is_already_broken(ring: Ring) -> Bool {
  spec pattern = ring.bolts.map(bolt => bolt is :found_weak)
  claim result == has_cluster(ring.rules, pattern)

  prove fits(ring, pattern)
  var left = at_first(ring)
  for at, bolt in ring.bolts {
    invariant is_left_by(left, ring, pattern[..at])

    left = left.after(ring, at, bolt is :found_weak) else return true
  }

  false
}
