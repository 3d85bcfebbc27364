// Weighs a ring's safe patterns, a piece at a time.
//
// The windows that wrap around make a diagram remember the first few bolts all the way to its
// bottom, so it's really many narrow diagrams side by side. Trying those bolts each way builds them
// separately, which takes far less memory, and uses every core. The ring is first turned, so that
// as few of those bolts as possible are uninspected.
//
// Each public function gives what its namesake in safe_paths.stet would for the whole ring.
// The chances have to agree with the findings, since no pattern that contradicts one is weighed.
part proofs/safe

import big { Nat }
import parallel
import ./chance { Chance }
import ./leeway { Leeway, is_left_by }
import ./meaning { Odds, after_finding, chance_odds, safe_weight }
import ./ring { Ring }
import ./safe_paths { SafePaths, heeds_findings }
import ./starting_point
import ./threats { fits }
import ./weights { Outcomes, blend, value_at }

// The bolts before `at` have been decided. `leeway` is none if they've broken a rule or
// contradicted a finding.
data Branch { at: Size, leeway: Leeway?, decided: ProofOnly<List<Bool>> }

spec fn Branch.is_part_of(self, ring: Ring) -> Bool {
  @at < ring.bolts.size
    and @decided.size == @at
    and fits(ring, @decided)
    and is_left_by(@leeway, ring, @decided)
}

// No bolt has been decided yet, so this covers every pattern.
fn first_branch(ring: Ring) -> Branch {
  claim result.at == 0 and result.decided == [] and result.is_part_of(ring)

  Branch { at: 0, leeway: leeway.at_first(ring), decided: proof_only([]) }
}

fn Branch.next(self, ring: Ring, is_weak: Bool) -> Branch {
  claim result.decided == @decided + [is_weak]
  claim if @is_part_of(ring) and @at + 1 < ring.bolts.size and ring.bolts[@at].may_be(is_weak) {
    result.is_part_of(ring)
  }

  Branch {
    at: @at + 1,
    leeway: @leeway?.after(ring, @at, is_weak),
    decided: proof_only(@decided + [is_weak]),
  }
}

// Only the time and memory depend on this. It's true while a window that wraps around can tell
// every pattern so far from every other, so that their diagrams would share almost nothing.
fn Branch.should_split(self, ring: Ring) -> Bool {
  ring.rules.any(rule => @at <= rule.width - rule.weak and @at + rule.width < ring.bolts.size)
}

// Returns the ring with the best bolt to start at as its first, and where that bolt was. It keeps
// only the bolts and the rules, since weighing reads nothing else, and the positions of unreachable
// and due bolts would be wrong unless they were turned too.
fn turn_for_weighing(ring: Ring) -> (Ring, Size) {
  claim result.0.is_rotation_of(ring, result.1)

  start = starting_point.of(ring)
  (Ring { bolts: rotated(ring.bolts, start), rules: ring.rules }, start)
}

fn rotated<T: Copy>(items: [T], start: Size) -> List<T> { items[start..] + items[..start] }

pub fn total(ring: Ring, chances: [Chance]) -> Nat {
  require chances.size == ring.bolts.size
  claim if heeds_findings(ring, chance_odds(chances)) {
    result.value() == safe_weight(ring.rules, chance_odds(chances), [], none)
  }

  (turned, start) = turn_for_weighing(ring)
  proof turning_keeps_weights(ring, turned, start, chances)
  total_from(turned, rotated(chances, start), first_branch(turned))
}

fn total_from(ring: Ring, chances: [Chance], branch: Branch) -> Nat {
  require chances.size == ring.bolts.size
  claim if branch.is_part_of(ring) and heeds_findings(ring, chance_odds(chances)) {
    result.value() == safe_weight(ring.rules, chance_odds(chances), branch.decided, none)
  } by {
    branch_weights(ring, chances, branch, none)
  }

  at = branch.at
  left = branch.leeway else return Nat.zero()
  if not branch.should_split(ring) { return SafePaths(ring, at, left).total(chances[at..]) }

  (if_sound, if_weak) = parallel.both_complete(
    () => total_from(ring, chances, branch.next(ring, false)),
    () => total_from(ring, chances, branch.next(ring, true)),
  )

  blend(chances[at], if_sound, if_weak)
}

pub fn by_count(ring: Ring, chances: [Chance]) -> List<Nat> {
  require chances.size == ring.bolts.size
  claim every weak: Size {
    if heeds_findings(ring, chance_odds(chances)) {
      value_at(result, weak) == safe_weight(ring.rules, chance_odds(chances), [], weak)
    }
  }

  (turned, start) = turn_for_weighing(ring)
  proof turning_keeps_weights(ring, turned, start, chances)
  by_count_from(turned, rotated(chances, start), first_branch(turned))
}

fn by_count_from(ring: Ring, chances: [Chance], branch: Branch) -> List<Nat> {
  require chances.size == ring.bolts.size
  claim every weak: Size {
    if branch.is_part_of(ring) and heeds_findings(ring, chance_odds(chances)) {
      value_at(result, weak) == safe_weight(ring.rules, chance_odds(chances), branch.decided, weak)
    }
  } by {
    branch_weights(ring, chances, branch, weak)
  }

  at = branch.at
  left = branch.leeway else return []
  if not branch.should_split(ring) { return SafePaths(ring, at, left).by_count(chances[at..]) }

  (if_sound, if_weak) = parallel.both_complete(
    () => by_count_from(ring, chances, branch.next(ring, false)),
    () => by_count_from(ring, chances, branch.next(ring, true)),
  )

  weights.blend_by_count(chances[at], if_sound, if_weak)
}

pub fn by_finding(ring: Ring, chances: [Chance]) -> List<Outcomes> {
  require chances.size == ring.bolts.size
  claim result.size == chances.size
  claim if heeds_findings(ring, chance_odds(chances)) {
    are_safe_outcomes(result, ring, chance_odds(chances), [])
  }

  (turned, start) = turn_for_weighing(ring)
  outcomes = by_finding_from(turned, rotated(chances, start), first_branch(turned))
  proof turning_keeps_outcomes(ring, turned, start, chances, outcomes)
  rotated(outcomes, outcomes.size - start)
}

fn by_finding_from(ring: Ring, chances: [Chance], branch: Branch) -> List<Outcomes> {
  require chances.size == ring.bolts.size
  claim result.size == chances.size - branch.at
  claim if branch.is_part_of(ring) and heeds_findings(ring, chance_odds(chances)) {
    are_safe_outcomes(result, ring, chance_odds(chances), branch.decided)
  }

  proof branch_outcomes(ring, chances, branch)
  at = branch.at
  left = branch.leeway else return List.filled(chances.size - at, Outcomes {
    if_sound: Nat.zero(),
    if_weak: Nat.zero(),
  })

  if not branch.should_split(ring) { return SafePaths(ring, at, left).by_finding(chances[at..]) }

  (if_sound, if_weak) = parallel.both_complete(
    () => by_finding_from(ring, chances, branch.next(ring, false)),
    () => by_finding_from(ring, chances, branch.next(ring, true)),
  )

  outcomes = weights.blend_outcomes(chances[at], chances[at + 1], if_sound, if_weak)
  prove if branch.is_part_of(ring) and heeds_findings(ring, chance_odds(chances)) {
    are_safe_outcomes(outcomes, ring, chance_odds(chances), branch.decided)
  } by {
    split_outcomes(ring, chance_odds(chances), branch.decided, if_sound, if_weak, outcomes)
  }

  outcomes
}
