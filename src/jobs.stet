// What it means to check a bolt, or to do some jobs. Claims about the ranking, the plan, the
// verdict and the work order are written in these terms, and none of it runs. A job is known by its
// bolt's position.
import ./chance { Chance }
import ./meaning { Odds, after_finding, bolt_odds, found, is_lower, odds_of, risk_odds }
import ./ring { Ring }

pub spec fn can_inspect(ring: Ring, at: Int) -> Bool {
  ring.bolts.get(at) is some(:uninspected(_)) and not ring.unreachable.has(at)
}

pub spec fn risk_of(ring: Ring) -> Odds { risk_odds(ring.rules, bolt_odds(ring.bolts)) }

// The risk once one bolt has been checked, and so is sound.
pub spec fn risk_left(ring: Ring, at: Int) -> Odds {
  risk_odds(ring.rules, after_finding(bolt_odds(ring.bolts), at, false))
}

pub spec fn is_job(ring: Ring, at: Int) -> Bool {
  ring.bolts.get(at) is some(:found_weak | :uninspected(_)) and not ring.unreachable.has(at)
}

pub spec fn are_jobs(ring: Ring, done: [Int]) -> Bool {
  every at in done { is_job(ring, at) }
}

pub spec fn all_jobs(ring: Ring) -> [Int] {
  claim every at: Int { result.has(at) == is_job(ring, at) }

  range_list(0, ring.bolts.size).filter(at => is_job(ring, at))
}

pub spec fn odds_after(ring: Ring, done: [Int]) -> [Odds] {
  range_list(0, ring.bolts.size).map(at => {
    if bolt_odds(ring.bolts).get(at) is some(odds) and not done.has(at) {
      odds
    } else {
      found(false)
    }
  })
}

pub spec fn risk_after(ring: Ring, done: [Int]) -> Odds {
  risk_odds(ring.rules, odds_after(ring, done))
}

pub spec fn is_enough(ring: Ring, done: [Int], limit: Chance) -> Bool {
  not is_lower(odds_of(limit), risk_after(ring, done))
}

pub proof fn all_jobs_leave_least(ring: Ring, done: [Int], limit: Chance) {
  require are_jobs(ring, done)
  claim not is_lower(risk_after(ring, done), risk_after(ring, all_jobs(ring)))
  claim if is_enough(ring, done, limit) { is_enough(ring, all_jobs(ring), limit) }

  meaning.sound_bolts_add_no_risk(
    ring.rules,
    odds_after(ring, done),
    odds_after(ring, all_jobs(ring)),
  )
}

pub proof fn rotation_keeps_both_ends(ring: Ring, turned: Ring, steps: Int) {
  require turned.is_full_rotation_of(ring, steps)
  claim risk_after(turned, []) == risk_after(ring, [])
  claim risk_after(turned, all_jobs(turned)) == risk_after(ring, all_jobs(ring))

  rotation_keeps_risk_after(ring, turned, steps, [], [])
  rotation_keeps_risk_after(ring, turned, steps, all_jobs(ring), all_jobs(turned))
}

proof fn rotation_keeps_risk_after(
  ring: Ring,
  turned: Ring,
  steps: Int,
  done: [Int],
  moved: [Int],
) {
  spec size = ring.bolts.size

  require turned.is_full_rotation_of(ring, steps)
  require every at in 0..size {
    moved.has(at) == done.has(if at + steps < size { at + steps } else { at + steps - size })
  }

  claim risk_after(turned, moved) == risk_after(ring, done)

  prove odds_after(turned, moved) == meaning.rotated(odds_after(ring, done), steps)
  meaning.rotation_keeps_risk_odds(ring.rules, odds_after(ring, done), steps)
}
