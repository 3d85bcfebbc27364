// Judges a ring against the highest risk that's acceptable.
import ./chance { Chance }
import ./jobs { all_jobs, are_jobs, is_enough, odds_after, risk_after }
import ./meaning { bolt_odds, is_lower, odds_of }
import ./ring { Ring }
import ./risk
import ./work_order { WorkOrder }

pub type Verdict = acceptable | too_high(WorkOrder) | beyond_help(least_risk: Chance)

pub fn of(ring: Ring, limit: Chance) -> Verdict {
  claim (result is :acceptable) == is_enough(ring, [], limit)
  claim (result is :beyond_help(_)) == not is_enough(ring, all_jobs(ring), limit)

  claim if result is :too_high(order) {
    order.has_proper_jobs(ring) and order.meets(ring, limit) and order.needs_every_job(ring, limit)
  }

  // No ring is given up on that some jobs would save, and no jobs leave less than the least risk.
  claim if result is :beyond_help(least) { odds_of(least) == risk_after(ring, all_jobs(ring)) }
  claim every done: [Int] {
    if result is :beyond_help(least) and are_jobs(ring, done) {
      not is_enough(ring, done, limit) and not is_lower(risk_after(ring, done), odds_of(least))
    }
  } by {
    jobs.all_jobs_leave_least(ring, done, limit)
  }

  proof jobs.all_jobs_leave_least(ring, [], limit)
  prove odds_after(ring, []) == bolt_odds(ring.bolts)
  if not limit.is_below(risk.overall(ring)) { return :acceptable }
  worked = ring.after_every_job()
  prove odds_after(ring, all_jobs(ring)) == bolt_odds(worked.bolts)
  least_risk = risk.overall(worked)
  if limit.is_below(least_risk) { return :beyond_help(least_risk) }
  :too_high(work_order.of(ring, limit))
}

pub proof fn rotation_keeps_verdict(ring: Ring, turned: Ring, steps: Int, limit: Chance) {
  require turned.is_full_rotation_of(ring, steps)
  claim if of(ring, limit) returns before and of(turned, limit) returns after {
    are_alike(before, after)
  }

  jobs.rotation_keeps_both_ends(ring, turned, steps)
}

pub proof fn due_bolts_change_no_verdict(ring: Ring, listed: Ring, limit: Chance) {
  require identical(listed, Ring { ..ring, due: listed.due })
  claim if risk.overall(ring) returns before and risk.overall(listed) returns after {
    odds_of(after) == odds_of(before)
  }

  claim if of(ring, limit) returns before and of(listed, limit) returns after {
    are_alike(before, after)
  }
}

// They're the same, apart from any work order.
spec fn are_alike(before: Verdict, after: Verdict) -> Bool {
  match before {
    :acceptable => after is :acceptable
    :too_high(_) => after is :too_high(_)
    :beyond_help(least) => after is :beyond_help(same) and odds_of(same) == odds_of(least)
  }
}
