import ./model { FewPositions, Sketch, Suggestion }
import ./ring_file

fn numbers(prospects: [Prospect]) -> List<Int> { prospects.map(prospect => prospect.at + 1) }
fn ranked_numbers(text: Str) -> List<Int> { numbers(rank(ring_file.parse(text))) }

fn suggestions(prospects: [Prospect]) -> List<Suggestion> {
  prospects.map(prospect => Suggestion {
    number: prospect.at + 1,
    if_sound: prospect.if_sound.in_lowest_terms(),
    if_weak: prospect.if_weak.in_lowest_terms(),
  })
}

test "the ranking is the model's" (sketch: Sketch) {
  ring = sketch.ring()
  expect suggestions(rank(ring)) == model.ranking(ring)
}

test "a weak bolt's neighbors come first, on both sides of where numbering starts" {
  expect ranked_numbers("bolts 12\nchance 1%\nforbid 2 in 2\nweak 1")[..2] == [2, 12]
}

test "the bolt that's likeliest to be weak needn't be the best to check" {
  expect ranked_numbers("bolts 20\nchance 1%\nchance 50% at 12\nforbid 3 in 5\nweak 1 3")[0] != 12
}

test "ties go to the lower number" {
  expect ranked_numbers("bolts 30\nchance 1%\nforbid 3 in 7") == List.filled_by(30, at => at + 1)
}

test "nothing is suggested where no check would help" {
  findings = each("sound 1-5", "weak 5-1", "sound 1 3 5")
  expect ranked_numbers("bolts 5\nchance 10%\nforbid 2 in 2\n{findings}") == []
}

test "a plan spends no check on a cluster that it has already ruled out" {
  ring = ring_file.parse("bolts 12\nforbid 2 in 2\nchance 0\nchance 50% at 12-1\nchance 10% at 6-7")
  expect numbers(rank(ring)) == [1, 12, 6, 7]
  expect numbers(plan(ring, 1).steps()) == [1]
  expect numbers(plan(ring, each(2, 3, 1000)).steps()) == [1, 6]
}

test "the plan is the model's" (sketch: Sketch) {
  ring = sketch.ring()
  max_checks = each(1, 3, model.max_bolts + 1)
  expect_models_plan(ring, max_checks)
}

test "a plan with due bolts is the model's" (
  sketch: Sketch,
  unreachable: FewPositions,
  due: FewPositions,
) {
  ring = model.with_due(model.with_unreachable(sketch.ring(), unreachable), due)
  expect_models_plan(ring, each(1, 3, model.max_bolts + 1))
}

fn expect_models_plan(ring: Ring, max_checks: Int) {
  found = plan(ring, max_checks)
  due = suggestions(found.due).map(check => model.Step { check, why: "due" })
  best = suggestions(found.best).map(check => model.Step { check, why: "best" })
  expect due + best == model.plan(ring, max_checks)
}

test "no check is wasted beside a due bolt" {
  found = plan(ring_file.parse("bolts 24\nforbid 2 in 2\nchance 2%\ndue 2 6 10 14"), 8)
  expect numbers(found.due) == [2, 6, 10, 14] and numbers(found.best) == [4, 8, 12, 16]
}

test "a due bolt that's inspected, unreachable or listed again uses up no step" {
  start = "bolts 12\nforbid 2 in 2\nchance 2%\nweak 3\nsound 5\nunreachable 7\n"
  ring = ring_file.parse(start + "due 3 9 5 7 9 11")
  expect numbers(plan(ring, 2).due) == [9, 11] and plan(ring, 2).best == []
  expect numbers(plan(ring, 3).due) == [9, 11] and numbers(plan(ring, 3).best) == [2]
}

test "a plan may need every bolt" {
  ring = ring_file.parse("bolts 12\nchance 1%\nchance 2% at 7\nforbid 1 in 1")
  expect numbers(plan(ring, each(12, Int.max_value())).steps())
    == [7, 1, 2, 3, 4, 5, 6, 8, 9, 10, 11, 12]
}
