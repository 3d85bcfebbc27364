// What `--exact` should print, by the model's numbers, with one space between a table's cells. It
// takes its one percentage from figures.stet, which is proved to write that correctly.
import ./figures
import ./model { Suggestion, fraction }
import ./model_verdict { all_jobs, is_enough, risk_after }
import ./ring { Ring }

pub fn lines(ring: Ring, has_all_rows: Bool, top: Int, plan: Int?) -> List<Text> {
  summary(ring)
    + breakdown(ring, has_all_rows)
    + advice(ring, top)
    + planned(ring, plan)
    + verdict(ring)
}

fn summary(ring: Ring) -> List<Text> {
  size = if ring.bolts.size == 1 { "1 bolt" } else { "{ring.bolts.size} bolts" }
  weak = ring.bolts.count(bolt => bolt is :found_weak)
  sound = ring.bolts.count(bolt => bolt is :found_sound)
  rules = Set.of(ring.rules).keys()  // A line that's repeated changes nothing.
  unreachable = ring.unreachable.size
  risk = model.risk(ring)
  ["A ring of {size}, with {weak} found weak and {sound} found sound"]
    + rules.map(rule => "Forbidden: {rule.weak} or more weak among any {rule.width} in a row")
    + List<Text>.filled(min(unreachable, 1), "Unreachable: {unreachable} of {ring.bolts.size}")
    + [
      "",
      "Chance of a forbidden cluster: {figures.percent(risk)}",
      "Exactly: {fraction(risk)}",
      "",
    ]
}

fn breakdown(ring: Ring, has_all_rows: Bool) -> List<Text> {
  rows = model.breakdown(ring, has_all_rows).map(line => {
    weak = if line.fewest < line.most { "{line.fewest}-{line.most}" } else { "{line.fewest}" }
    "{weak} {line.patterns} {line.forbidden} {fraction(line.chance)} {fraction(line.risk_share)} "
      + (line.risk_if_so.map(fraction) else "-")
  })

  ["By number of weak bolts:", "Weak Patterns Forbidden Chance With a cluster Risk if so"]
    + rows
    + [""]
}

fn advice(ring: Ring, top: Int) -> List<Text> {
  if model.fitting_patterns(ring).all(pattern => model.has_cluster(ring.rules, pattern)) {
    return [
      "The bolts found weak already break a rule, so no check would lower the risk.",
      "Once a weak bolt has been replaced, list it as sound.",
    ]
  }

  ranked = model.ranking(ring)
  if ranked.is_empty() { return ["No single check would lower the risk."] }
  shown = min(top, ranked.size)
  ["Next bolt to check (the best {shown} of {ranked.size}):"] + checks("Rank", ranked[..shown])
}

fn planned(ring: Ring, max_checks: Int?) -> List<Text> {
  steps = model.plan(ring, max_checks else return [])
  named = due_but_left_out(ring, steps.map(step => step.check.number))
  if steps.is_empty() {
    return if named.is_empty() { [] } else { [""] + named }
  }

  var rows = checks("Step", steps.map(step => step.check))
  if not ring.due.is_empty() {
    rows[0].add(" Why")
    for index, step in steps { rows[index + 1].add(" {step.why}") }
  }

  ["", "Plan (each step takes the earlier bolts to be sound):"] + rows + named
}

fn due_but_left_out(ring: Ring, steps: [Int]) -> List<Text> {
  var rows: List<Text> = [
    "Due but already inspected:",
    "Due but unreachable:",
    "Due but beyond this plan:",
  ]
  for at in ring.due {
    if steps.has(at + 1) { continue }
    applies = [ring.bolts[at] is :found_weak | :found_sound, ring.unreachable.has(at), true]
    rows[applies.find(true) else panic("the last one does")].add(" {at + 1}")
  }

  rows.filter(row => not row.ends_with(":"))
}

fn checks(heading: Str, suggestions: [Suggestion]) -> List<Text> {
  var rows: List<Text> = ["{heading} Bolt Risk if sound or replaced Risk if left weak"]
  for index, check in suggestions {
    rows.push("{index + 1} {check.number} {fraction(check.if_sound)} {fraction(check.if_weak)}")
  }

  rows
}

fn verdict(ring: Ring) -> List<Text> {
  limit = ring.acceptable_risk else return []
  start: List<Text> = ["", "Acceptable risk: {fraction(limit)}"]
  if is_enough(ring, [], limit) { return start + ["Verdict: acceptable"] }
  if not is_enough(ring, all_jobs(ring), limit) {
    return start + [
      "Verdict: too high, whatever work is done",
      "Least risk that work can leave: {fraction(risk_after(ring, all_jobs(ring)))}",
    ]
  }

  jobs = model_verdict.work_order(ring, limit)
  rows = jobs.map(job => {
    action = if model_verdict.is_replacement(ring, job) { "replace" } else { "inspect" }
    "{job} {action} {fraction(model_verdict.risk_if_skipped(ring, jobs, job))}"
  })

  start
    + ["Verdict: too high", "", "Work order:", "Bolt Job Risk if skipped"]
    + rows
    + ["Risk after the work: {fraction(risk_after(ring, jobs))}"]
}
