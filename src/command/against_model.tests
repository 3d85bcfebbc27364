// Every line of the report on a generated ring, against the slow model.
import server/scenarios
import ./harness { FewBolts, single_spaced, weakbolts }
import ../model { FewPositions, LongSketch, Sketch }
import ../model_report
import ../model_verdict { LimitSketch }
import ../ring { Ring }

with scenarios

test "the whole report is the model's" (
  sketch: Sketch,
  start: u8,
  has_all_rows: Bool,
  top: FewBolts,
  plan: FewBolts?,
) {
  expect_models_report(sketch.ring(), start, has_all_rows, top, plan)
}

test "a long ring's report is the model's, under any rule, once few bolts are left to inspect" (
  sketch: LongSketch,
) {
  expect_models_report(sketch.ring(), 0, false, 10, 1)
}

test "the report on a ring with unreachable bolts is the model's" (
  sketch: Sketch,
  unreachable: FewPositions,
) {
  expect_models_report(model.with_unreachable(sketch.ring(), unreachable), 0, false, 10, 10)
}

test "the verdict and the work order are the model's, whatever --top and --plan say" (
  sketch: Sketch,
  unreachable: FewPositions,
  limit: LimitSketch,
  top: FewBolts,
  plan: FewBolts?,
) {
  ring = model.with_unreachable(sketch.ring(), unreachable)
  expect_models_report(model_verdict.with_limit(ring, limit), 0, false, top, plan)
}

test "the report on a ring with due bolts is the model's" (
  sketch: Sketch,
  unreachable: FewPositions,
  due: FewPositions,
  plan: FewBolts,
) {
  ring = model.with_unreachable(sketch.ring(), unreachable)
  expect_models_report(model.with_due(ring, due), 0, false, 10, plan, due.on(ring))
}

fn expect_models_report(
  ring: Ring,
  start: Size,
  has_all_rows: Bool,
  top: Int,
  plan: Int?,
  due: [Int] = [],
) {
  var command = "- --exact --top {top}"
  if has_all_rows { command.add(" --all-rows") }
  if plan is some(max_checks) { command.add(" --plan {max_checks}") }

  input = model.file_for(ring, start, due)
  run = weakbolts(command, input)
  expect run.exit_code == model_verdict.exit_code(ring) and run.stderr == ""
  expect single_spaced(run.stdout) == model_report.lines(ring, has_all_rows, top, plan)
  expect weakbolts("{command} --no-limit", input) == run
}
