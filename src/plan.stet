// Chooses the checks for one visit, and accounts for every bolt that's due.
import ./jobs { can_inspect }
import ./ranking { are_new_checks, has_useful_check, is_best_check, is_top_choice }
import ./ring { Ring }
import ./risk { Prospect }

// Each step takes those before it to be sound. The first `due_count` are there because they're due.
pub data Plan { steps: List<Prospect>, due_count: Size, left_out: LeftOut }

// The positions of the due bolts that have no step, in the order in which they were listed.
pub data LeftOut { inspected: List<Int>, unreachable: List<Int>, beyond_plan: List<Int> }

// Chooses up to `max_checks` bolts. The due ones come first, whether or not they lower the risk.
// Each later one is the best once those before it are sound, since the top of one ranking is often
// several bolts that guard against the same cluster.
//
// `top_choice` is the top of the ring's own ranking, which is too costly to work out twice.
pub fn of(ring: Ring, top_choice: Prospect?, max_checks: Int) -> Plan {
  proved require is_top_choice(top_choice, ring)
  claim are_new_checks(result.steps, ring) and have_exact_risks(result.steps, ring)
  claim result.due_count <= result.steps.size
    and are_first_due(result.steps[..result.due_count], ring, max_checks)
  claim are_best_from(result.due_count, result.steps, ring)

  // It has as many steps as were asked for, unless no further check would lower the risk.
  claim result.steps.size <= max(max_checks, 0)
  claim result.steps.size >= max_checks or not has_useful_check(after_checks(ring, result.steps))

  claim result.left_out.is_right(ring, positions(result.steps))

  waiting = ring.due.keys().filter(at => ring.can_inspect(at))
  prove waiting.all_distinct(at => at)
  due_count = waiting.first_items(max_checks).size
  var worked = copy ring, steps = List<Prospect>()
  while steps.size < max_checks {
    invariant identical(worked, after_checks(ring, steps)) and steps.size <= max(max_checks, 0)
    invariant are_new_checks(steps, ring) and have_exact_risks(steps, ring)
    invariant every place, step in steps { place >= due_count or step.at == waiting[place] }
    invariant are_best_from(due_count, steps, ring)

    next: Prospect? = if steps.size < due_count {
      risk.prospect_at(worked, waiting[steps.size])
    } else if steps.is_empty() {
      top_choice
    } else {
      ranking.rank(worked).first()
    }

    step = next else break
    worked.bolts[step.at] = :found_sound
    steps.push(step)
  }

  Plan { left_out: LeftOut(ring, steps.map(step => Int(step.at))), steps, due_count }
}

fn LeftOut.new(ring: Ring, planned: [Int]) -> LeftOut {
  claim result.is_right(ring, planned)

  has_step = Set.of(planned)
  due = ring.due.keys()
  var left = LeftOut { inspected: [], unreachable: [], beyond_plan: [] }
  for place, at in due {
    invariant every other: Int {
      left.times_named(other) == Int(due[..place].has(other) and not planned.has(other))
    }

    if has_step.has(at) { continue }
    if ring.bolts[at] is not :uninspected(_) {
      left.inspected.push(at)
    } else if ring.unreachable.has(at) {
      left.unreachable.push(at)
    } else {
      left.beyond_plan.push(at)
    }
  }

  left
}

// Each step has the two risks of the ring in which those before it are sound.
spec fn have_exact_risks(steps: [Prospect], ring: Ring) -> Bool {
  every place, step in steps { step.is_right(after_checks(ring, steps[..place])) }
}

// The steps are the due bolts that can be checked, in order, or the first `max_checks` of them.
spec fn are_first_due(steps: [Prospect], ring: Ring, max_checks: Int) -> Bool {
  all = ring.due.keys().filter(at => can_inspect(ring, at))
  positions(steps) == all[..min(max(max_checks, 0), all.size)]
}

// From the place `first` on, each step is the best check once those before it are sound.
spec fn are_best_from(first: Int, steps: [Prospect], ring: Ring) -> Bool {
  every place, step in steps {
    place < first or is_best_check(after_checks(ring, steps[..place]), step.at)
  }
}

// Each due bolt that isn't planned is named just once, for the first reason that applies, and no
// other bolt is.
spec fn LeftOut.is_right(self, ring: Ring, planned: [Int]) -> Bool {
  (every at: Int {
    @times_named(at) == Int(ring.due.has(at) and not planned.has(at))
  })
    and (every at in @inspected { is_inspected(ring, at) })
    and (every at in @unreachable { not is_inspected(ring, at) and ring.unreachable.has(at) })
    and every at in @beyond_plan { not is_inspected(ring, at) and not ring.unreachable.has(at) }
}

spec fn LeftOut.times_named(self, at: Int) -> Int {
  @inspected.count_of(at) + @unreachable.count_of(at) + @beyond_plan.count_of(at)
}

spec fn is_inspected(ring: Ring, at: Int) -> Bool {
  ring.bolts.get(at) is some(:found_weak | :found_sound)
}

spec fn positions(steps: [Prospect]) -> [Int] { steps.map(step => Int(step.at)) }

spec fn after_checks(ring: Ring, steps: [Prospect]) -> Ring {
  claim identical(result, Ring { ..ring, bolts: result.bolts })
  claim result.bolts.size == ring.bolts.size
  claim every at, bolt in result.bolts {
    if steps.any(step => step.at == at) { bolt is :found_sound } else { bolt == ring.bolts[at] }
  }

  last = steps.last() else return ring
  before = after_checks(ring, steps[..steps.size - 1])
  if last.at >= before.bolts.size { return before }
  Ring { ..before, bolts: before.bolts.with_item_at(last.at, :found_sound) }
}
