// Chooses jobs that bring a ring's risk down to a limit. None of them can be spared, though a
// shorter order may exist. Here `worked` is the ring as the jobs chosen so far would leave it.
part proofs/work_order

import parallel
import ./chance { Chance }
import ./jobs {
  all_jobs, are_jobs, can_inspect, is_enough, is_job, odds_after, risk_after, risk_left, risk_of,
}
import ./meaning { after_finding, bolt_odds, is_lower, odds_of, risk_odds }
import ./ring { Ring }
import ./risk { Prospect }

pub type Action = inspect | replace

// `if_skipped` is the risk with all the other jobs done.
pub data Job { at: Size, action: Action, if_skipped: Chance }

// The jobs are in order of position.
pub data WorkOrder { jobs: List<Job>, risk_after: Chance }

pub spec fn WorkOrder.positions(self) -> [Int] { @jobs.map(job => Int(job.at)) }

// Each job is one that can be done, is of the right kind and is listed once, in order.
pub spec fn WorkOrder.has_proper_jobs(self, ring: Ring) -> Bool {
  every place, job in @jobs {
    is_job(ring, job.at)
      and (job.action is :replace) == (ring.bolts[job.at] is :found_weak)
      and every earlier in @jobs[..place] { earlier.at < job.at }
  }
}

// Doing the jobs leaves just the risk that's stated, and that's within the limit.
pub spec fn WorkOrder.meets(self, ring: Ring, limit: Chance) -> Bool {
  odds_of(@risk_after) == risk_after(ring, @positions()) and is_enough(ring, @positions(), limit)
}

// Skipping any one job leaves just the risk that's stated beside it, and that's too much.
pub spec fn WorkOrder.needs_every_job(self, ring: Ring, limit: Chance) -> Bool {
  every job in @jobs {
    odds_of(job.if_skipped) == risk_after(ring, all_but(@positions(), job.at))
      and not is_enough(ring, all_but(@positions(), job.at), limit)
  }
}

spec fn all_but(done: [Int], skipped: Int) -> [Int] { done.filter(at => at != skipped) }

pub fn of(ring: Ring, limit: Chance) -> WorkOrder {
  proved require is_enough(ring, all_jobs(ring), limit)
  claim result.has_proper_jobs(ring)
  claim result.meets(ring, limit) and result.needs_every_job(ring, limit)

  without_spare_jobs(ring, with_enough_inspections(ring, limit), limit)
}

// Takes every replacement, and then one inspection at a time until the limit is met.
fn with_enough_inspections(ring: Ring, limit: Chance) -> Ring {
  proved require is_enough(ring, all_jobs(ring), limit)
  claim is_worked_from(result, ring) and not is_lower(odds_of(limit), risk_of(result))

  var worked = ring.after_replacements()
  var risk_now = risk.overall(worked)
  while limit.is_below(risk_now) {
    invariant is_worked_from(worked, ring) and odds_of(risk_now) == risk_of(worked)
    invariant every at, bolt in worked.bolts { bolt is not :found_weak or not is_job(ring, at) }

    // So the panic can't happen.
    prove any at in 0..worked.bolts.size { can_inspect(worked, at) } by {
      an_inspection_is_left(ring, worked)
    }

    best = best_inspection(worked) else panic("doing every job meets the limit")
    prove bolt_odds(worked.bolts.with_item_at(best.at, :found_sound))
      == after_finding(bolt_odds(worked.bolts), best.at, false)
    worked.bolts[best.at] = :found_sound
    risk_now = best.if_sound
  }

  worked
}

// The first inspection leaves less risk, or else its bolt is likelier to be weak, or else it has
// the lower number.
spec fn is_preferred(worked: Ring, at: Int, other: Int) -> Bool {
  odds = bolt_odds(worked.bolts)
  (some(own), some(others)) = (odds.get(at), odds.get(other)) else return false
  if is_lower(risk_left(worked, at), risk_left(worked, other)) { return true }
  if is_lower(risk_left(worked, other), risk_left(worked, at)) { return false }
  is_lower(others, own) or (not is_lower(own, others) and at < other)
}

// Unlike the ranking, this takes one that lowers nothing, since several together may.
fn best_inspection(worked: Ring) -> Prospect? {
  claim if result is some(best) { can_inspect(worked, best.at) and best.is_right(worked) }
  claim every at in 0..worked.bolts.size { result is not none or not can_inspect(worked, at) }
  claim every at in 0..worked.bolts.size {
    if result is some(best) and can_inspect(worked, at) { not is_preferred(worked, at, best.at) }
  }

  var best: Prospect? = none
  for at, found in risk.prospects(worked) {
    invariant if best is some(chosen) {
      chosen.at < at and can_inspect(worked, chosen.at) and chosen.is_right(worked)
    }

    invariant every seen in 0..at {
      if can_inspect(worked, seen) {
        best is some(chosen) and not is_preferred(worked, seen, chosen.at)
      }
    }

    prospect = found else continue
    if not worked.can_inspect(at) { continue }
    if best is some(earlier) and not is_better(worked, prospect, earlier) { continue }
    best = prospect
  }

  best
}

// While the risk stays at 100%, every inspection ties, and only its bolt's chance points to the
// cause.
fn is_better(worked: Ring, prospect: Prospect, other: Prospect) -> Bool {
  require other.at < prospect.at < worked.bolts.size
  claim if prospect.is_right(worked) and other.is_right(worked) {
    result == is_preferred(worked, prospect.at, other.at)
  }

  if prospect.if_sound.is_below(other.if_sound) { return true }
  worked.bolts[other.at].weakness().is_below(worked.bolts[prospect.at].weakness())
    and not other.if_sound.is_below(prospect.if_sound)
}

fn without_spare_jobs(ring: Ring, take worked: Ring, limit: Chance) -> WorkOrder {
  proved require is_worked_from(worked, ring) and not is_lower(odds_of(limit), risk_of(worked))
  claim result.has_proper_jobs(ring)
  claim result.meets(ring, limit) and result.needs_every_job(ring, limit)

  loop {
    listed = jobs_done(ring, worked)
    spare = least_needed(listed, limit) else {
      order = WorkOrder { jobs: listed, risk_after: risk.overall(worked) }
      proof order_leaves_worked(order, ring, worked, limit)
      return order
    }

    worked.bolts[spare.at] = ring.bolts[spare.at]
  }
}

fn jobs_done(ring: Ring, worked: Ring) -> List<Job> {
  proved require is_worked_from(worked, ring)
  claim are_jobs_done(result, ring, worked)

  var positions = List<Size>()
  for at, bolt in ring.bolts {
    invariant every place, listed in positions {
      listed < at
        and is_done(ring, worked, listed)
        and every earlier in positions[..place] { earlier < listed }
    }

    invariant every seen in 0..at { positions.has(seen) or not is_done(ring, worked, seen) }

    if worked.bolts[at] is :found_sound and bolt is not :found_sound { positions.push(at) }
  }

  parallel.map(positions, at => job_at(ring, worked, at))
}

fn job_at(ring: Ring, worked: Ring, at: Size) -> Job {
  claim result.at == at and result.is_right(ring, worked)

  var skipped = worked
  skipped.bolts[at] = ring.bolts[at]
  action: Action = if ring.bolts[at] is :found_weak { :replace } else { :inspect }
  Job { at, action, if_skipped: risk.overall(skipped) }
}

// Of the jobs that can be dropped, returns the one that leaves the least risk. Ties go to the last.
fn least_needed(listed: [Job], limit: Chance) -> Job? {
  claim if result is some(spare) { listed.has(spare) and spare.can_be_dropped(limit) }
  claim every job in listed { result is not none or not job.can_be_dropped(limit) }

  var least: Job? = none
  for job in listed {
    if limit.is_below(job.if_skipped) { continue }
    if least is some(earlier) and earlier.if_skipped.is_below(job.if_skipped) { continue }
    least = job
  }

  least
}
