// Judges a ring against the highest risk that's acceptable.
import ./chance { Chance }
import ./ring { Ring }
import ./risk
import ./work_order { WorkOrder }

pub type Verdict = acceptable | too_high(WorkOrder) | beyond_help(least_risk: Chance)

pub fn of(ring: Ring, limit: Chance) -> Verdict {
  if not limit.is_below(risk.overall(ring)) { return :acceptable }
  least_risk = risk.overall(ring.after_every_job())
  if limit.is_below(least_risk) { return :beyond_help(least_risk) }
  :too_high(work_order.of(ring, limit))
}
