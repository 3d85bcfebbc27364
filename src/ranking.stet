// Chooses the bolts to inspect. A bolt that's found weak is taken to be replaced, so a check leaves
// its bolt sound either way, and the best one leaves the least risk.
part proofs/ranking

import ./jobs { can_inspect, risk_left, risk_of }
import ./meaning { after_finding, bolt_odds, is_lower, odds_of }
import ./ring { Ring }
import ./risk { Prospect }

spec fn is_worth_checking(ring: Ring, at: Int) -> Bool {
  can_inspect(ring, at) and is_lower(risk_left(ring, at), risk_of(ring))
}

spec fn has_useful_check(ring: Ring) -> Bool {
  any at in 0..ring.bolts.size { is_worth_checking(ring, at) }
}

// Of the checks that lower the risk, this leaves the least, and has the lowest number if some tie.
spec fn is_best_check(ring: Ring, at: Int) -> Bool {
  is_worth_checking(ring, at) and every other in 0..ring.bolts.size {
    if is_worth_checking(ring, other) {
      not is_lower(risk_left(ring, other), risk_left(ring, at))
        and (at <= other or is_lower(risk_left(ring, at), risk_left(ring, other)))
    }
  }
}

// The report says this in place of a ranking, so it never holds back a useful check.
pub proof fn no_check_helps_a_broken_ring(ring: Ring) {
  spec known = ring.bolts.map(bolt => bolt is :found_weak)

  require meaning.has_cluster(ring.rules, known)

  claim not has_useful_check(ring)

  odds = bolt_odds(ring.bolts)
  meaning.a_found_cluster_is_certain(ring.rules, odds, known, [])
  meaning.safe_or_forbidden(ring.rules, odds, [], none)
  prove every at, bolt in ring.bolts {
    if bolt is :uninspected(_) { risk_left(ring, at).no == 0 }
  } by {
    meaning.a_found_cluster_is_certain(ring.rules, after_finding(odds, at, false), known, [])
    meaning.safe_or_forbidden(ring.rules, after_finding(odds, at, false), [], none)
  }
}

spec fn leaves_less(a: Prospect, b: Prospect) -> Bool {
  is_lower(odds_of(a.if_sound), odds_of(b.if_sound))
}

// No bolt is ranked above one that would leave less risk.
spec fn is_best_first(ranked: [Prospect]) -> Bool { ranked.sorted((a, b) => leaves_less(a, b)) }

// A bolt is only above one with a lower number if it would leave less risk.
spec fn has_ties_in_order(ranked: [Prospect]) -> Bool {
  every place, below in ranked {
    every above in ranked[..place] { above.at < below.at or leaves_less(above, below) }
  }
}

// Returns the reachable, uninspected bolts whose check would lower the risk, best first. Ties are
// in order of position.
pub fn rank(ring: Ring) -> List<Prospect> {
  claim every prospect in result {
    ring.bolts[prospect.at] is :uninspected(_) and prospect.is_right(ring)
  }

  claim every at in 0..ring.bolts.size {
    result.any(prospect => prospect.at == at) == is_worth_checking(ring, at)
  }

  claim is_best_first(result) and has_ties_in_order(result)
  claim are_new_checks(result, ring)
  claim if result.first() is some(best) { is_best_check(ring, best.at) } by {
    first_is_best(ring, result)
  }

  now = risk.overall(ring)
  var ranked = List<Prospect>()
  for at, found in risk.prospects(ring) {
    invariant is_best_first(ranked) and has_ties_in_order(ranked)
    invariant every done in ranked {
      done.at < at and is_worth_checking(ring, done.at) and done.is_right(ring)
    }

    invariant every done in 0..at {
      if is_worth_checking(ring, done) { ranked.any(each => each.at == done) }
    }

    if found is some(prospect) and ring.can_inspect(at) and prospect.if_sound.is_below(now) {
      insert_in_order(edit ranked, prospect)
    }
  }

  ranked
}

// Puts the prospect after those that it ties with. std's sorts and searches would do, but nothing
// can be proved of their order when the comparison multiplies big numbers.
fn insert_in_order(edit ranked: List<Prospect>, prospect: Prospect) {
  claim is_permutation(ranked, old ranked + [prospect])
  claim if is_best_first(old ranked) { is_best_first(ranked) }
  claim if is_best_first(old ranked)
      and has_ties_in_order(old ranked)
      and (every earlier in old ranked { earlier.at < prospect.at }) {
    has_ties_in_order(ranked)
  }

  var low = 0, high = ranked.size
  while low < high {
    middle = (low + high) / 2
    if prospect.if_sound.is_below(ranked[middle].if_sound) {
      high = middle
    } else {
      low = middle + 1
    }
  }

  proof neighbors_settle_the_order(ranked, prospect, low)
  ranked.insert(low, prospect)
}

// The checks for one visit. Each step takes those before it to be sound.
pub data Plan { due: List<Prospect>, best: List<Prospect> }

pub fn Plan.steps(self) -> List<Prospect> { @due + @best }

// Chooses up to `max_checks` bolts, starting with those that are due.
pub fn plan(take ring: Ring, max_checks: Int) -> Plan {
  spec steps = result.due + result.best
  claim are_new_checks(steps, old ring) and have_exact_risks(steps, old ring)
  claim are_first_due(result.due, old ring, max_checks)
  claim are_best_steps(result.best, after_checks(old ring, result.due))

  // It has as many steps as were asked for, unless no further check would lower the risk.
  claim steps.size <= max(max_checks, 0)
  claim steps.size >= max_checks or not has_useful_check(after_checks(old ring, steps))

  spec start = ring
  due = check_due_bolts(edit ring, max_checks)
  best = best_checks(ring, max_checks - due.size)
  proof steps_join(start, due, best)
  Plan { due, best }
}

// Takes the due bolts in order, whether or not they lower the risk, and leaves each one sound. Even
// one that's due is passed over if it has been inspected or is unreachable.
fn check_due_bolts(edit ring: Ring, max_checks: Int) -> List<Prospect> {
  claim identical(ring, after_checks(old ring, result))
  claim are_new_checks(result, old ring) and have_exact_risks(result, old ring)
  claim are_first_due(result, old ring, max_checks)

  var chosen = List<Prospect>()
  for place, at in copy ring.due {
    invariant identical(ring, after_checks(old ring, chosen)) and chosen.size <= max(max_checks, 0)
    invariant are_new_checks(chosen, old ring) and have_exact_risks(chosen, old ring)
    invariant positions(chosen) == checkable(old ring, (old ring).due[..place])

    proof checkable_grows(old ring, (old ring).due, place)
    if chosen.size >= max_checks { break }
    if not ring.can_inspect(at) { continue }
    chosen.push(risk.prospect_at(ring, at))
    ring.bolts[at] = :found_sound
  }

  chosen
}

// Each check is the best once those before it are sound, since the top of one ranking is often
// several bolts that guard against the same cluster.
fn best_checks(take ring: Ring, max_checks: Int) -> List<Prospect> {
  claim are_new_checks(result, old ring)
  claim are_best_steps(result, old ring)

  // It has as many steps as were asked for, unless no further check would lower the risk.
  claim result.size <= max(max_checks, 0)
  claim result.size >= max_checks or not has_useful_check(after_checks(old ring, result))

  var chosen = List<Prospect>()
  while chosen.size < max_checks {
    invariant identical(ring, after_checks(old ring, chosen)) and are_best_steps(chosen, old ring)

    ranked = rank(ring)
    best = ranked.first() else break
    ring.bolts[best.at] = :found_sound
    chosen.push(best)
  }

  chosen
}

// Each step has the two risks of the ring in which those before it are sound.
spec fn have_exact_risks(steps: [Prospect], ring: Ring) -> Bool {
  every place, step in steps { step.is_right(after_checks(ring, steps[..place])) }
}

// The steps are the due bolts that can be checked, in order, or the first `max_checks` of them.
spec fn are_first_due(steps: [Prospect], ring: Ring, max_checks: Int) -> Bool {
  all = checkable(ring, ring.due)
  positions(steps) == all[..min(max(max_checks, 0), all.size)]
}

spec fn positions(steps: [Prospect]) -> [Int] { steps.map(step => Int(step.at)) }

// The listed bolts that are uninspected and reachable, each where it's first listed.
spec fn checkable(ring: Ring, listed: [Int]) -> [Int] {
  last = listed.last() else return []
  before = checkable(ring, listed[..listed.size - 1])
  if can_inspect(ring, last) and not before.has(last) { before + [last] } else { before }
}

// Each step is the best check once those before it are sound, and has that ring's two risks.
spec fn are_best_steps(steps: [Prospect], ring: Ring) -> Bool {
  every place, step in steps {
    is_best_check(after_checks(ring, steps[..place]), step.at)
      and step.is_right(after_checks(ring, steps[..place]))
  }
}

spec fn after_checks(ring: Ring, steps: [Prospect]) -> Ring {
  claim identical(result, Ring { ..ring, bolts: result.bolts })
  claim result.bolts.size == ring.bolts.size
  claim every at, bolt in result.bolts {
    if steps.any(step => step.at == at) { bolt is :found_sound } else { bolt == ring.bolts[at] }
  }

  last = steps.last() else return ring
  before = after_checks(ring, steps[..steps.size - 1])
  if last.at >= before.bolts.size { return before }
  Ring { ..before, bolts: before.bolts.with_item_at(last.at, :found_sound) }
}

// None of the bolts has been inspected or is unreachable, and none is listed twice.
spec fn are_new_checks(steps: [Prospect], ring: Ring) -> Bool {
  every place, step in steps {
    can_inspect(ring, step.at) and every earlier in steps[..place] { earlier.at != step.at }
  }
}
