// Chooses the bolt at which to start working around a ring. Only the time and memory depend on it.
//
// The windows that wrap around have to remember the first bolts to the very end, so each of those
// that's uninspected may double all of the work.
import ./ring { Bolt, Ring }

// Returns a position. Ties are settled by the findings that follow and not by the numbering, so
// every rotation of a ring takes the same work.
pub fn of(ring: Ring) -> Size {
  weak = running_counts(ring.bolts, bolt => bolt is :found_weak)
  uninspected = running_counts(ring.bolts, bolt => bolt is :uninspected(_))
  least_rotation(List.filled_by(ring.bolts.size, at => {
    // If the bolts found weak break a rule in a window that starts here, the work ends at once.
    is_broken = ring.rules.any(rule => weak[at + rule.width] - weak[at] >= rule.weak)
    Cost {
      bolts_to_visit: if is_broken { 1 } else { ring.bolts.size },
      to_remember: ring.rules.sum(rule => uninspected[at + rule.width] - uninspected[at]),
      tiebreak: tiebreak_for(ring.bolts[at]),
    }
  }))
}

// What a start would cost. Costs are compared a field at a time, so what matters most comes first.
data Cost {
  bolts_to_visit: Int,
  to_remember: Int,  // the uninspected bolts in each rule's first window
  tiebreak: Int,
}

Cost is Ordered

// Tells the kinds of bolt apart, so that two starts only tie all the way around the ring if the
// same findings follow them. Any order would do for that.
table tiebreak_for(bolt: Bolt) -> Int {
  :found_weak     => 0
  :found_sound    => 1
  :uninspected(_) => 2
}

// Returns how many bolts are counted before each position, on two laps of the ring.
fn running_counts(bolts: [Bolt], is_counted: fn(Bolt) -> Bool) -> List<Int> {
  var counts: List<Int> = [0]
  for _ in 0..2 {
    for bolt in bolts { counts.push(counts[counts.size - 1] + Int(is_counted(bolt))) }
  }

  counts
}

// Returns the position from which the costs, read around the ring, would sort first.
fn least_rotation(costs: [Cost]) -> Size {
  size = costs.size
  var best = 0, rival = 1, matched = 0
  while rival < size and matched < size {
    own = costs[(best + matched) % size]
    others = costs[(rival + matched) % size]
    if own == others {
      matched += 1
      continue
    }

    // Each start in the loser's matched run loses to its twin in the winner's.
    if own < others {
      rival += matched + 1
    } else {
      best = max(best + matched + 1, rival)
      rival = best + 1
    }

    matched = 0
  }

  best
}
