import ./model { Sketch, Suggestion }
import ./ring_file

pub fn numbers(prospects: [Prospect]) -> List<Int> { prospects.map(prospect => prospect.at + 1) }
fn ranked_numbers(text: Str) -> List<Int> { numbers(rank(ring_file.parse(text))) }

pub fn suggestions(prospects: [Prospect]) -> List<Suggestion> {
  prospects.map(prospect => Suggestion {
    number: prospect.at + 1,
    if_sound: prospect.if_sound.in_lowest_terms(),
    if_weak: prospect.if_weak.in_lowest_terms(),
  })
}

test "the ranking is the model's" (sketch: Sketch) {
  ring = sketch.ring()
  expect suggestions(rank(ring)) == model.ranking(ring)
}

test "a weak bolt's neighbors come first, on both sides of where numbering starts" {
  expect ranked_numbers("bolts 12\nchance 1%\nforbid 2 in 2\nweak 1")[..2] == [2, 12]
}

test "the bolt that's likeliest to be weak needn't be the best to check" {
  expect ranked_numbers("bolts 20\nchance 1%\nchance 50% at 12\nforbid 3 in 5\nweak 1 3")[0] != 12
}

test "ties go to the lower number" {
  expect ranked_numbers("bolts 30\nchance 1%\nforbid 3 in 7") == List.filled_by(30, at => at + 1)
}

test "nothing is suggested where no check would help" {
  findings = each("sound 1-5", "weak 5-1", "sound 1 3 5")
  expect ranked_numbers("bolts 5\nchance 10%\nforbid 2 in 2\n{findings}") == []
}
