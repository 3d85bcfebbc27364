import ./model { FewPositions, Sketch }
import ./ranking { numbers, suggestions }
import ./ring_file

fn plan_for(ring: Ring, max_checks: Int) -> Plan {
  of(ring, ranking.advise(ring).top_choice(), max_checks)
}

fn Plan.due(self) -> List<Prospect> { @steps[..@due_count] }
fn Plan.best(self) -> List<Prospect> { @steps[@due_count..] }

test "a plan spends no check on a cluster that it has already ruled out" {
  ring = ring_file.parse("bolts 12\nforbid 2 in 2\nchance 0\nchance 50% at 12-1\nchance 10% at 6-7")
  expect numbers(ranking.rank(ring)) == [1, 12, 6, 7]
  expect numbers(plan_for(ring, 1).steps) == [1]
  expect numbers(plan_for(ring, each(2, 3, 1000)).steps) == [1, 6]
}

test "the plan is the model's" (sketch: Sketch) {
  ring = sketch.ring()
  max_checks = each(1, 3, model.max_bolts + 1)
  expect_models_plan(ring, max_checks)
}

test "a plan with due bolts is the model's" (
  sketch: Sketch,
  unreachable: FewPositions,
  due: FewPositions,
) {
  ring = model.with_due(model.with_unreachable(sketch.ring(), unreachable), due)
  expect_models_plan(ring, each(1, 3, model.max_bolts + 1))
}

fn expect_models_plan(ring: Ring, max_checks: Int) {
  found = plan_for(ring, max_checks)
  due = suggestions(found.due()).map(check => model.Step { check, why: "due" })
  best = suggestions(found.best()).map(check => model.Step { check, why: "best" })
  expect due + best == model.plan(ring, max_checks)
}

test "no check is wasted beside a due bolt" {
  found = plan_for(ring_file.parse("bolts 24\nforbid 2 in 2\nchance 2%\ndue 2 6 10 14"), 8)
  expect numbers(found.due()) == [2, 6, 10, 14] and numbers(found.best()) == [4, 8, 12, 16]
}

test "a due bolt that's inspected, unreachable or listed again uses up no step" {
  start = "bolts 12\nforbid 2 in 2\nchance 2%\nweak 3\nsound 5\nunreachable 7\n"
  ring = ring_file.parse(start + "due 3 9 5 7 9 11")
  expect numbers(plan_for(ring, 2).due()) == [9, 11] and plan_for(ring, 2).best() == []
  expect numbers(plan_for(ring, 3).due()) == [9, 11] and numbers(plan_for(ring, 3).best()) == [2]
}

test "a plan may need every bolt" {
  ring = ring_file.parse("bolts 12\nchance 1%\nchance 2% at 7\nforbid 1 in 1")
  expect numbers(plan_for(ring, each(12, Int.max_value())).steps)
    == [7, 1, 2, 3, 4, 5, 6, 8, 9, 10, 11, 12]
}
