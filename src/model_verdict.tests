// A slow, plain model of the verdict and the work order, which knows a job by its bolt's number.
import big { Nat }
import ./chance { Chance }
import ./model { compare }
import ./ring { Ring }

pub fn all_jobs(ring: Ring) -> List<Int> {
  List
    .filled_by(ring.bolts.size, at => at + 1)
    .filter(
      number => ring.bolts[number - 1] is not :found_sound and not ring.unreachable.has(number - 1)
    )
}

pub fn is_replacement(ring: Ring, job: Int) -> Bool { ring.bolts[job - 1] is :found_weak }

pub fn risk_after(ring: Ring, jobs: [Int]) -> Chance {
  var bolts = ring.bolts
  for job in jobs { bolts[job - 1] = :found_sound }
  model.risk(Ring { bolts, rules: ring.rules })
}

pub fn risk_if_skipped(ring: Ring, jobs: [Int], skipped: Int) -> Chance {
  risk_after(ring, jobs.filter(job => job != skipped))
}

pub fn is_enough(ring: Ring, jobs: [Int], limit: Chance) -> Bool {
  compare(risk_after(ring, jobs), limit) <= 0
}

pub fn exit_code(ring: Ring) -> u8 {
  limit = ring.acceptable_risk else return 0
  if is_enough(ring, [], limit) {
    0
  } else if is_enough(ring, all_jobs(ring), limit) {
    5
  } else {
    6
  }
}

// Follows README.md's three steps.
pub fn work_order(ring: Ring, limit: Chance) -> List<Int> {
  var jobs = all_jobs(ring).filter(job => is_replacement(ring, job))
  while not is_enough(ring, jobs, limit) {
    others = all_jobs(ring).filter(job => not jobs.has(job))
    var choices = others.map(job => (risk_after(ring, jobs + [job]), chance_of(ring, job), job))
    choices.sort_with((a, b) => (compare(a.0, b.0), compare(b.1, a.1), a.2) < (0, 0, b.2))
    jobs.push(choices[0].2)
  }

  loop {
    var choices = jobs.map(job => (risk_if_skipped(ring, jobs, job), job))
    choices.retain(choice => compare(choice.0, limit) <= 0)
    if choices.is_empty() { return jobs.sorted() }
    choices.sort_with((a, b) => (compare(a.0, b.0), b.1) < (0, a.1))
    jobs.retain(job => job != choices[0].1)
  }
}

fn chance_of(ring: Ring, job: Int) -> Chance {
  model.chance_that(ring, pattern => pattern[job - 1])
}

// An acceptable risk that's some share of what some jobs would leave. Half of the time it's all of
// that, so that ties are common.
pub data LimitSketch { is_skipped: [Bool; 7], percent: u8? }

pub fn with_limit(ring: Ring, sketch: LimitSketch) -> Ring {
  left = risk_after(ring, all_jobs(ring).filter(job => not sketch.is_skipped[job % 7]))
  percent = Int(sketch.percent else 100) % 101
  text = "{left.yes.mul(Nat.from_u64(u64(percent)))}/{left.whole()}00"
  Ring { ..ring, acceptable_risk: chance.parse(text) else panic("it's from 0 to 1") }
}
