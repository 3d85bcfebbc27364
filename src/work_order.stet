// Chooses jobs that bring a ring's risk down to a limit. None of them can be spared, though a
// shorter order may exist. Here `worked` is the ring as the jobs chosen so far would leave it.
import parallel
import ./chance { Chance }
import ./ring { Ring }
import ./risk { Prospect }

pub type Action = inspect | replace

// `if_skipped` is the risk with all the other jobs done.
pub data Job { at: Size, action: Action, if_skipped: Chance }

// The jobs are in order of position.
pub data WorkOrder { jobs: List<Job>, risk_after: Chance }

// Doing every job has to be enough to meet the limit.
pub fn of(ring: Ring, limit: Chance) -> WorkOrder {
  without_spare_jobs(ring, with_enough_inspections(ring.after_replacements(), limit), limit)
}

fn with_enough_inspections(take worked: Ring, limit: Chance) -> Ring {
  var risk_left = risk.overall(worked)
  while limit.is_below(risk_left) {
    best = best_inspection(worked) else panic("doing every job meets the limit")
    worked.bolts[best.at] = :found_sound
    risk_left = best.if_sound
  }

  worked
}

// Unlike the ranking, this takes one that lowers nothing, since several together may.
fn best_inspection(worked: Ring) -> Prospect? {
  var best: Prospect? = none
  for found in risk.prospects(worked) {
    prospect = found else continue
    if worked.unreachable.has(prospect.at) { continue }
    if best is some(earlier) and not prospect.if_sound.is_below(earlier.if_sound) { continue }
    best = prospect
  }

  best
}

fn without_spare_jobs(ring: Ring, take worked: Ring, limit: Chance) -> WorkOrder {
  loop {
    jobs = jobs_done(ring, worked)
    spare = least_needed(jobs, limit)
      else return WorkOrder { jobs, risk_after: risk.overall(worked) }
    worked.bolts[spare.at] = ring.bolts[spare.at]
  }
}

fn jobs_done(ring: Ring, worked: Ring) -> List<Job> {
  var positions = List<Size>()
  for at, bolt in ring.bolts {
    if worked.bolts[at] != bolt { positions.push(at) }
  }

  parallel.map(positions, at => job_at(ring, worked, at))
}

fn job_at(ring: Ring, worked: Ring, at: Size) -> Job {
  var skipped = worked
  skipped.bolts[at] = ring.bolts[at]
  action: Action = if ring.bolts[at] is :found_weak { :replace } else { :inspect }
  Job { at, action, if_skipped: risk.overall(skipped) }
}

// Of the jobs that can be dropped, returns the one that leaves the least risk. Ties go to the last.
fn least_needed(jobs: [Job], limit: Chance) -> Job? {
  var least: Job? = none
  for job in jobs {
    if limit.is_below(job.if_skipped) { continue }
    if least is some(earlier) and earlier.if_skipped.is_below(job.if_skipped) { continue }
    least = job
  }

  least
}
