import ./chance { Chance }
import ./model { Sketch }
import ./ring_file

fn numbers(prospects: [Prospect]) -> List<Int> { prospects.map(prospect => prospect.at + 1) }
fn ranked_numbers(text: Str) -> List<Int> { numbers(rank(ring_file.parse(text))) }
fn compare(a: Chance, b: Chance) -> Int { a.yes.mul(b.whole()).compare(b.yes.mul(a.whole())) }

test "the ranking is the model's" (sketch: Sketch) {
  ring = sketch.ring()
  now = model.risk(ring)
  var useful = List<(Int, Chance)>()
  for at, bolt in ring.bolts {
    if bolt is :found_weak | :found_sound { continue }
    left = model.risk_after_finding(ring, at, :found_sound)
    if left != now { useful.push((at + 1, left)) }
  }

  useful.sort_with((a, b) => (compare(a.1, b.1), a.0) < (0, b.0))
  expect numbers(rank(ring)) == useful.map(pair => pair.0)
}

test "a weak bolt's neighbors come first, on both sides of where numbering starts" {
  expect ranked_numbers("bolts 12\nchance 1%\nforbid 2 in 2\nweak 1")[..2] == [2, 12]
}

test "the bolt that's likeliest to be weak needn't be the best to check" {
  expect ranked_numbers("bolts 20\nchance 1%\nchance 50% at 12\nforbid 3 in 5\nweak 1 3")[0] != 12
}

test "ties go to the lower number" {
  expect ranked_numbers("bolts 30\nchance 1%\nforbid 3 in 7") == List.filled_by(30, at => at + 1)
}

test "nothing is suggested where no check would help" {
  findings = each("sound 1-5", "weak 5-1", "sound 1 3 5")
  expect ranked_numbers("bolts 5\nchance 10%\nforbid 2 in 2\n{findings}") == []
}

test "a plan spends no check on a cluster that it has already ruled out" {
  ring = ring_file.parse("bolts 12\nforbid 2 in 2\nchance 0\nchance 50% at 12-1\nchance 10% at 6-7")
  expect numbers(rank(ring)) == [1, 12, 6, 7]
  expect numbers(plan(ring, 1)) == [1]
  expect numbers(plan(ring, each(2, 3, 1000))) == [1, 6]
}

test "each step of a plan is the best that the model can find" (sketch: Sketch) {
  var ring = sketch.ring()
  for step in plan(ring, 3) {
    expect ring.bolts[step.at] is :uninspected(_)
    expect step.if_sound.in_lowest_terms() == model.risk_after_finding(ring, step.at, :found_sound)
    for at, bolt in ring.bolts {
      if bolt is :uninspected(_) {
        expect compare(step.if_sound, model.risk_after_finding(ring, at, :found_sound)) <= 0
      }
    }

    ring.bolts[step.at] = :found_sound
  }
}
