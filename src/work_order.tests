import ./ring_file

fn jobs_for(text: Str) -> List<Text> {
  ring = ring_file.parse(text)
  order = of(ring, ring.acceptable_risk else panic("the test gives one"))
  order.jobs.map(job => "{job.action.name} {job.at + 1}")
}

test "of two inspections that tie, the lower number is taken, unless it's out of reach" {
  ring = "bolts 6\nforbid 2 in 2\nchance 0\nchance 1/2 at 6-1\naccept 0\n"
  expect jobs_for(ring) == ["inspect 1"]
  expect jobs_for(ring + "unreachable 1") == ["inspect 6"]
}

test "of two jobs that tie, the higher number is dropped" {
  expect jobs_for("bolts 6\nforbid 2 in 2\nchance 0\nweak 6-1\naccept 0") == ["replace 1"]
}

// Skipping bolt 1 leaves 10%, skipping bolt 4 leaves 20%, and skipping both leaves 28%.
test "the job that's dropped is the one that leaves the least risk, which may equal the limit" {
  ring = "bolts 6\nforbid 2 in 2\nweak 1 4\nsound 3 6\nchance 10% at 2\nchance 20% at 5\n"
  expect jobs_for(ring + "accept {each("10%", "20%", "27%")}") == ["replace 4"]
  expect jobs_for(ring + "accept 9.99%") == ["replace 1", "replace 4"]
}

test "an inspection that lowers nothing is taken, and dropped again if it never helps" {
  expect jobs_for("bolts 5\nforbid 1 in 1\nchance 0\nchance 1 at 3 5\naccept 0")
    == ["inspect 3", "inspect 5"]
}

type Few = Int where 0 <= it <= 3

// Inspecting just the run would do. A bolt beside it may be a better job than one in it, though.
test "wherever a run of certain bolts lies, it needs no more jobs than it has bolts" (
  weak: Few,
  spare: Few,
  start: u8,
) {
  rule = "forbid {weak + 1} in {weak + 3}"
  run = List.filled_by(weak + 1 + spare, step => (Int(start) + step) % 16 + 1)
  ring = "bolts 16\n{rule}\nchance 2%\n"
  listed = run.map(number => "{number}").join(" ")
  limit = risk.overall(ring_file.parse("{ring}sound {listed}"))
  order = of(ring_file.parse("{ring}chance 1 at {listed}"), limit)
  expect order.jobs.size <= run.size
}
