// The command's input, output and help. The tests of what it prints are in command/, by subject.
import server/scenarios { CommandResult, start_command }
import ./command/harness { five_bolts, five_bolts_report, weakbolts, with_ring_file }

with scenarios

test "the report is the same from a file and from standard input" {
  expect weakbolts("ring") == CommandResult { stdout: five_bolts_report }
  expect weakbolts("-", five_bolts) == CommandResult { stdout: five_bolts_report }
}

test "the help shows the file's format, and --no-limit" {
  expect weakbolts("--help").stdout.contains("forbid 3 in 7")
  expect weakbolts("--help").stdout.contains("unreachable 24-1")
  expect weakbolts("--help").stdout.contains("due 8 20")
  expect weakbolts("--help").stdout.contains("accept 0.1%")
  expect weakbolts("--help").stdout.contains("--no-limit")
}

test "a reader that goes away ends the tool with 141" {
  with_ring_file(five_bolts, () => {
    process = start_command("ring")
    process.close_output()
    expect process.wait_for_exit(1m) == 141
  })
}

test "a reader that goes away ends the tool with 141 even if the verdict has a code" {
  input = "{five_bolts}\naccept 0\n{each("", "unreachable 1-5")}"
  with_ring_file(input, () => {
    process = start_command("ring")
    process.close_output()
    expect process.wait_for_exit(1m) == 141
  })
}
