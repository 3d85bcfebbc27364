// Chooses the bolts to inspect. A bolt that's found weak is taken to be replaced, so a check leaves
// its bolt sound either way, and the best one leaves the least risk.
part proofs/ranking

import ./jobs { can_inspect, risk_left, risk_of }
import ./leeway
import ./meaning { after_finding, bolt_odds, is_lower, odds_of }
import ./ring { Ring }
import ./risk { Prospect }

spec fn is_worth_checking(ring: Ring, at: Int) -> Bool {
  can_inspect(ring, at) and is_lower(risk_left(ring, at), risk_of(ring))
}

pub spec fn has_useful_check(ring: Ring) -> Bool {
  any at in 0..ring.bolts.size { is_worth_checking(ring, at) }
}

// Of the checks that lower the risk, this leaves the least, and has the lowest number if some tie.
pub spec fn is_best_check(ring: Ring, at: Int) -> Bool {
  is_worth_checking(ring, at) and every other in 0..ring.bolts.size {
    if is_worth_checking(ring, other) {
      not is_lower(risk_left(ring, other), risk_left(ring, at))
        and (at <= other or is_lower(risk_left(ring, at), risk_left(ring, other)))
    }
  }
}

// None of the bolts has been inspected or is unreachable, and none is listed twice.
pub spec fn are_new_checks(steps: [Prospect], ring: Ring) -> Bool {
  every place, step in steps {
    can_inspect(ring, step.at) and every earlier in steps[..place] { earlier.at != step.at }
  }
}

// The prospect is that of the best check, or is none if no check would lower the risk.
pub spec fn is_top_choice(choice: Prospect?, ring: Ring) -> Bool {
  best = choice else return not has_useful_check(ring)
  is_best_check(ring, best.at) and best.is_right(ring)
}

// What the report says about the next bolt to check.
pub type Advice = already_broken | no_useful_check | ranked(List<Prospect>)

pub fn Advice.top_choice(self) -> Prospect? {
  if self is :ranked(ranked) { ranked.first() } else { none }
}

pub fn advise(ring: Ring) -> Advice {
  claim is_top_choice(result.top_choice(), ring)

  if leeway.is_already_broken(ring) {
    proof no_check_helps_a_broken_ring(ring)
    return :already_broken
  }

  ranked = rank(ring)
  if ranked.is_empty() { :no_useful_check } else { :ranked(ranked) }
}

// The report says this in place of a ranking, so it never holds back a useful check.
pub proof fn no_check_helps_a_broken_ring(ring: Ring) {
  spec known = ring.bolts.map(bolt => bolt is :found_weak)

  require meaning.has_cluster(ring.rules, known)

  claim not has_useful_check(ring)

  odds = bolt_odds(ring.bolts)
  meaning.a_found_cluster_is_certain(ring.rules, odds, known, [])
  meaning.safe_or_forbidden(ring.rules, odds, [], none)
  prove every at, bolt in ring.bolts {
    if bolt is :uninspected(_) { risk_left(ring, at).no == 0 }
  } by {
    meaning.a_found_cluster_is_certain(ring.rules, after_finding(odds, at, false), known, [])
    meaning.safe_or_forbidden(ring.rules, after_finding(odds, at, false), [], none)
  }
}

spec fn leaves_less(a: Prospect, b: Prospect) -> Bool {
  is_lower(odds_of(a.if_sound), odds_of(b.if_sound))
}

// No bolt is ranked above one that would leave less risk.
spec fn is_best_first(ranked: [Prospect]) -> Bool { ranked.sorted((a, b) => leaves_less(a, b)) }

// A bolt is only above one with a lower number if it would leave less risk.
spec fn has_ties_in_order(ranked: [Prospect]) -> Bool {
  every place, below in ranked {
    every above in ranked[..place] { above.at < below.at or leaves_less(above, below) }
  }
}

// Returns the reachable, uninspected bolts whose check would lower the risk, best first. Ties are
// in order of position.
pub fn rank(ring: Ring) -> List<Prospect> {
  claim every prospect in result {
    ring.bolts[prospect.at] is :uninspected(_) and prospect.is_right(ring)
  }

  claim every at in 0..ring.bolts.size {
    result.any(prospect => prospect.at == at) == is_worth_checking(ring, at)
  }

  claim is_best_first(result) and has_ties_in_order(result)
  claim are_new_checks(result, ring)
  claim if result.first() is some(best) { is_best_check(ring, best.at) } by {
    first_is_best(ring, result)
  }

  now = risk.overall(ring)
  var ranked = List<Prospect>()
  for at, found in risk.prospects(ring) {
    invariant is_best_first(ranked) and has_ties_in_order(ranked)
    invariant every done in ranked {
      done.at < at and is_worth_checking(ring, done.at) and done.is_right(ring)
    }

    invariant every done in 0..at {
      if is_worth_checking(ring, done) { ranked.any(each => each.at == done) }
    }

    if found is some(prospect) and ring.can_inspect(at) and prospect.if_sound.is_below(now) {
      insert_in_order(edit ranked, prospect)
    }
  }

  ranked
}

// Puts the prospect after those that it ties with. std's sorts and searches would do, but nothing
// can be proved of their order when the comparison multiplies big numbers.
fn insert_in_order(edit ranked: List<Prospect>, prospect: Prospect) {
  claim is_permutation(ranked, old ranked + [prospect])
  claim if is_best_first(old ranked) { is_best_first(ranked) }
  claim if is_best_first(old ranked)
      and has_ties_in_order(old ranked)
      and (every earlier in old ranked { earlier.at < prospect.at }) {
    has_ties_in_order(ranked)
  }

  var low = 0, high = ranked.size
  while low < high {
    middle = (low + high) / 2
    if prospect.if_sound.is_below(ranked[middle].if_sound) {
      high = middle
    } else {
      low = middle + 1
    }
  }

  proof neighbors_settle_the_order(ranked, prospect, low)
  ranked.insert(low, prospect)
}
