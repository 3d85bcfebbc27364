// The bolts that are due, but that a plan has no step for.
import ./ring { Ring }

// Each list has positions, in the order in which they were first listed as due.
pub data LeftOut { inspected: List<Int>, unreachable: List<Int>, beyond_plan: List<Int> }

// `steps` has the positions that the plan checks.
pub fn of(ring: Ring, steps: [Int]) -> LeftOut {
  // Each due bolt that isn't a step is named just once, and no other bolt is.
  claim every at: Int {
    result.times_named(at) == Int(ring.due.has(at) and not steps.has(at))
  }

  // It's named for the first reason that applies.
  claim every at in result.inspected { is_inspected(ring, at) }
  claim every at in result.unreachable { not is_inspected(ring, at) and ring.unreachable.has(at) }
  claim every at in result.beyond_plan {
    not is_inspected(ring, at) and not ring.unreachable.has(at)
  }

  var left = LeftOut { inspected: [], unreachable: [], beyond_plan: [] }, seen = Set.of(steps)
  for place, at in ring.due {
    invariant every other: Int {
      seen.has(other) == (steps.has(other) or ring.due[..place].has(other))
        and left.times_named(other) == Int(seen.has(other) and not steps.has(other))
    }

    if seen.has(at) { continue }
    seen.add(at)
    if ring.bolts[at] is not :uninspected(_) {
      left.inspected.push(at)
    } else if ring.unreachable.has(at) {
      left.unreachable.push(at)
    } else {
      left.beyond_plan.push(at)
    }
  }

  left
}

spec fn LeftOut.times_named(self, at: Int) -> Int {
  @inspected.count_of(at) + @unreachable.count_of(at) + @beyond_plan.count_of(at)
}

spec fn is_inspected(ring: Ring, at: Int) -> Bool {
  ring.bolts.get(at) is some(:found_weak | :found_sound)
}
