// The command's input, output and help. The tests of what it prints are in command/, by subject.
import server/scenarios { CommandResult, run_command, start_command }
import ./command/harness { five_bolts, five_bolts_report, weakbolts, with_ring_file }

with scenarios

test "the report is the same from a file and from standard input" {
  expect weakbolts("ring") == CommandResult { stdout: five_bolts_report }
  expect weakbolts("-", five_bolts) == CommandResult { stdout: five_bolts_report }
}

test "the help shows the file's format, and --no-limit" {
  expect weakbolts("--help").stdout.contains("forbid 3 in 7")
  expect weakbolts("--help").stdout.contains("unreachable 24-1")
  expect weakbolts("--help").stdout.contains("due 8 20")
  expect weakbolts("--help").stdout.contains("accept 0.1%")
  expect weakbolts("--help").stdout.contains("--no-limit")
}

test "a reader that goes away ends the tool with 141" {
  with_ring_file(five_bolts, () => {
    process = start_command("ring")
    process.close_output()
    expect process.wait_for_exit(1m) == 141
  })
}

test "a reader that goes away ends the tool with 141 even if the verdict has a code" {
  input = "{five_bolts}\naccept 0\n{each("", "unreachable 1-5")}"
  with_ring_file(input, () => {
    process = start_command("ring")
    process.close_output()
    expect process.wait_for_exit(1m) == 141
  })
}

test "the README's example prints what it shows" {
  file = """
    bolts 24             # numbered 1 to 24, with 24 next to 1
    forbid 3 in 7        # no three weak among any seven neighbors
    forbid 2 in 2        # and no two side by side
    chance 2%            # each bolt's chance of being weak
    chance 1/10 at 23-2  # these four are corroded
    weak 4               # what inspections have found
    sound 5 12-15
    """

  stdout = """
    A ring of 24 bolts, with 1 found weak and 5 found sound
    Forbidden: 3 or more weak among any 7 in a row
    Forbidden: 2 or more weak among any 2 in a row

    Chance of a forbidden cluster: 9.09601%
    Exactly: 555176604895959570830471239/6103515625000000000000000000

    By number of weak bolts:
    Weak  Patterns  Forbidden       Chance  With a cluster  Risk if so
       1         1          0     49.4464%              0%          0%
       2        18          1     36.1038%        1.00911%    2.79503%
       3       153         50     11.8157%        5.85025%    49.5126%
       4       816        550     2.30370%        1.91545%    83.1466%
       5      3060       2815    0.300453%       0.291299%    96.9533%
       6      8568       8503   0.0279348%      0.0278728%    99.7782%
    7-19    249528     249528  0.00203321%     0.00203321%        100%

    Next bolt to check (the best 4 of 18):
    Rank  Bolt  Risk if sound or replaced  Risk if left weak
       1     2                   6.29692%           34.2879%
       2     1                   6.43738%           33.0237%
       3    24                   6.57494%           31.7857%
       4    23                   6.70943%           30.5753%

    Plan (each step takes the earlier bolts to be sound):
    Step  Bolt  Risk if sound or replaced  Risk if left weak
       1     2                   6.29692%           34.2879%
       2     1                   4.15414%           25.5819%
       3     3                   2.19810%               100%

    """

  with_ring_file(file, () => {
    expect run_command("ring --top 4 --plan 3") == CommandResult { stdout }
  })
}
