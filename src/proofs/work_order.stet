// How a worked ring stands for a list of jobs.
part of work_order

spec fn is_worked_from(worked: Ring, ring: Ring) -> Bool {
  worked.rules == ring.rules
    and identical(worked.unreachable, ring.unreachable)
    and worked.bolts.size == ring.bolts.size
    and every at, bolt in worked.bolts {
      bolt == ring.bolts[at] or (bolt is :found_sound and is_job(ring, at))
    }
}

spec fn is_done(ring: Ring, worked: Ring, at: Int) -> Bool {
  is_job(ring, at) and worked.bolts.get(at) is some(:found_sound)
}

spec fn Job.is_right(self, ring: Ring, worked: Ring) -> Bool {
  @at < ring.bolts.size
    and @at < worked.bolts.size
    and (@action is :replace) == (ring.bolts[@at] is :found_weak)
    and odds_of(@if_skipped)
      == risk_odds(worked.rules, bolt_odds(worked.bolts.with_item_at(@at, ring.bolts[@at])))
}

spec fn Job.can_be_dropped(self, limit: Chance) -> Bool {
  not is_lower(odds_of(limit), odds_of(@if_skipped))
}

spec fn are_jobs_done(listed: [Job], ring: Ring, worked: Ring) -> Bool {
  (every place, job in listed {
    is_done(ring, worked, job.at)
      and job.is_right(ring, worked)
      and every earlier in listed[..place] { earlier.at < job.at }
  })
    and every at in 0..ring.bolts.size {
      listed.any(job => job.at == at) or not is_done(ring, worked, at)
    }
}

proof fn an_inspection_is_left(ring: Ring, worked: Ring) {
  require is_worked_from(worked, ring)
  require every at, bolt in worked.bolts { bolt is not :found_weak or not is_job(ring, at) }
  claim (any at in 0..worked.bolts.size { can_inspect(worked, at) })
    or risk_of(worked) == risk_after(ring, all_jobs(ring))

  if every at in 0..worked.bolts.size { not can_inspect(worked, at) } {
    prove bolt_odds(worked.bolts) == odds_after(ring, all_jobs(ring))
  }
}

proof fn order_leaves_worked(order: WorkOrder, ring: Ring, worked: Ring, limit: Chance) {
  require is_worked_from(worked, ring), are_jobs_done(order.jobs, ring, worked)
  require odds_of(order.risk_after) == risk_of(worked)
  require not is_lower(odds_of(limit), risk_of(worked))
  require every job in order.jobs { not job.can_be_dropped(limit) }
  claim order.has_proper_jobs(ring)
  claim order.meets(ring, limit) and order.needs_every_job(ring, limit)

  done = order.positions()
  prove every at in 0..ring.bolts.size { done.has(at) == is_done(ring, worked, at) }
  prove odds_after(ring, done) == bolt_odds(worked.bolts)
  prove every job in order.jobs {
    odds_after(ring, all_but(done, job.at))
      == bolt_odds(worked.bolts.with_item_at(job.at, ring.bolts[job.at]))
  }
}
