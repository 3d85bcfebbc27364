// Mistakes in the file, and text that only looks like one.
import server/scenarios { CommandResult }
import ./harness { weakbolts }

with scenarios

test "each kind of mistake has its message and exit code" {
  expect weakbolts("-", "bolts 5\nforbid 3 in 2")
    == CommandResult { exit_code: 1, stderr: "weakbolts: line 2: 3 weak bolts can't be among 2\n" }

  expect weakbolts("-", "bolts 5\nforbid 2 in 2") == CommandResult {
    exit_code: 1,
    stderr: "weakbolts: bolt 1 has neither a chance nor a finding\n",
  }

  expect weakbolts("- --plan 2", "bolts 12\nforbid 3 in 5\nchance 5%\ndue 3 13\n")
    == CommandResult {
      exit_code: 1,
      stderr: "weakbolts: line 4: \"13\" isn't a bolt from 1 to 12, or a range of them\n",
    }

  expect weakbolts("x")
    == CommandResult { exit_code: 2, stderr: "weakbolts: \"x\": no such file or folder\n" }
  expect weakbolts("").exit_code == 2
}

test "two different acceptable risks are a mistake" {
  expect weakbolts("-", "bolts 12\nforbid 3 in 5\nchance 5%\naccept 1%\naccept 0.1%\n")
    == CommandResult {
      exit_code: 1,
      stderr: "weakbolts: line 5: two different acceptable risks are given\n",
    }
}

test "a range typed backward is refused, and isn't given an all-clear" {
  blade = "bolts 24\nforbid 3 in 7\nchance 2%\n"
  expect weakbolts("-", blade + "sound 12-15\n").stdout.contains("cluster: 0.165475%")
  expect weakbolts("-", blade + "sound 15-12\n") == CommandResult {
    exit_code: 1,
    stderr: `weakbolts: line 4: "15-12" ends below its start and covers more than half of the `
      + "ring, so write \"12-15\", or \"15-24 1-12\" to go on past the last bolt\n",
  }
}

test "a # before a bolt's number is refused, and doesn't hide the findings after it" {
  (input, line) = each(
    ("bolts 24\nforbid 3 in 7\nchance 2%\naccept 2%\nweak 3, #4, #5\n", 5),
    ("bolts 12\nforbid 2 in 3\nchance 10% at 1-2#7-8\nchance 2%\n", 3),
  )

  expect weakbolts("-", input) == CommandResult {
    exit_code: 1,
    stderr: "weakbolts: line {line}: "
      + `a "#" just before a digit may hide a bolt, so drop the "#" to list the bolt, `
      + "or put a space after it to start a comment\n",
  }
}

test "a # starts a comment unless it's just before a digit in a list of bolts" {
  input = """
    #1 blade
    bolts 8 #2 root
    forbid 2 in 3
    chance 2% #3 batch
    weak 3 # 4 was replaced, as was #5
    sound 4-5 #replaced
    """

  stdout = """
    A ring of 8 bolts, with 1 found weak and 2 found sound
    Forbidden: 2 or more weak among any 3 in a row

    Chance of a forbidden cluster: 4.07371%
    Exactly: 3182587/78125000

    By number of weak bolts:
    Weak  Patterns  Forbidden     Chance  With a cluster  Risk if so
       1         1          0   90.3921%              0%          0%
       2         5          2   9.22368%        3.68947%    40.0000%
     3-6        26         26  0.384239%       0.384239%        100%

    Next bolt to check (the best 2 of 5):
    Rank  Bolt  Risk if sound or replaced  Risk if left weak
       1     1                   2.11603%               100%
       2     2                   2.11603%               100%

    """

  expect weakbolts("- --top 2", input) == CommandResult { stdout }
}

test "a mistake is reported ahead of a costly rule, and is the same with --no-limit" {
  (input, advice) = each(
    ("bolts 9\nforbid 2 in 3\nchance 10%\nchance 1% at 4, 7-2\n", `"2-7", or "7-9 1-2"`),
    ("bolts 48\nforbid 8 in 20\nchance 2%\nweak 49\n", "line 4"),
    ("bolts 48\nforbid 8 in 20\nchance 2% at 1-47\n", "bolt 48 has neither"),
    ("bolts 281474976710657\n", "isn't a possible number of bolts"),
    ("bolts 10,001\n", "isn't a possible number of bolts"),
    ("bolts 10001\rchance 2%\n", "another kind of line break"),
  )

  run = weakbolts("-", input)
  expect run.exit_code == 1 and run.stdout == "" and run.stderr.contains(advice)
  expect weakbolts("- --no-limit", input) == run
}

test "a file from Windows that repeats some lines has no mistake" {
  input = "\u{feff}bolts 6\r\nforbid 2 in 3\r\nchance 2e-2\r\nchance 1/50\r\n"
    + "weak 1\r\nforbid 2 in 3\r\nweak 1\r\n"

  stdout = """
    A ring of 6 bolts, with 1 found weak and 0 found sound
    Forbidden: 2 or more weak among any 3 in a row

    Chance of a forbidden cluster: 7.76318%
    Exactly: 485199/6250000

    By number of weak bolts:
    Weak  Patterns  Forbidden     Chance  With a cluster  Risk if so
       1         1          0   90.3921%              0%          0%
       2         5          4   9.22368%        7.37895%    80.0000%
     3-6        26         26  0.384239%       0.384239%        100%

    Next bolt to check (the best 4 of 4):
    Rank  Bolt  Risk if sound or replaced  Risk if left weak
       1     2                   5.88080%               100%
       2     3                   5.88080%               100%
       3     5                   5.88080%               100%
       4     6                   5.88080%               100%

    """

  expect weakbolts("-", input) == CommandResult { stdout }
}

test "a lone CR in a comment is refused, and doesn't hide the finding after it" {
  expect weakbolts("-", "bolts 6\nforbid 2 in 3\nchance 2%\nsound 1 # Monday\rweak 3 4\n")
    == CommandResult {
      exit_code: 1,
      stderr: "weakbolts: line 4: "
        + "lines have to end with LF or CR LF, but this has another kind of line break\n",
    }
}

test "a file that's missing is named" {
  expect weakbolts("missing.txt") == CommandResult {
    exit_code: 2,
    stderr: "weakbolts: \"missing.txt\": no such file or folder\n",
  }
}
