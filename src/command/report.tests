// The overall chance, the breakdown and the ranking.
import server/scenarios { CommandResult }
import ./harness { five_bolts_report, single_spaced, weakbolts }

with scenarios

test "a risk that's nearly certain or nearly impossible is printed as neither" {
  input = "bolts 2\nforbid 1 in 1\nchance 0.{"9".repeat(400)} at 1\nchance 1e-400 at 2"
  lines = single_spaced(weakbolts("- --plan 2", input).stdout)
  expect lines.has("Chance of a forbidden cluster: >99.9999%")
  expect lines.has("0 1 0 1.00000e-398% 0% 0%")
  expect lines.has("1-2 3 3 >99.9999% >99.9999% 100%")
  expect lines.has("2 2 >99.9999% 100%")
  expect lines.last_items(2) == ["1 1 1.00000e-398% 100%", "2 2 0% 100%"]
}

test "--exact and --all-rows give the breakdown in full" {
  breakdown = """
    Weak  Patterns  Forbidden  Chance  With a cluster  Risk if so
       1         1          0    9/25               0           0
       2         3          1  49/100            1/25        4/49
       3         3          3    7/50            7/50           1
       4         1          1   1/100           1/100           1
    """

  expect weakbolts("ring --exact --all-rows").stdout.contains(breakdown)
}

test "a number of weak bolts that has no chance has no risk either" {
  output = weakbolts("-", "bolts 1\nchance 0\nforbid 1 in 1").stdout
  expect output.contains("   1         1          1      0%              0%           -\n")
}

test "ten bolts are ranked unless --top says otherwise" {
  output = weakbolts("-", "bolts 12\nchance 1%\nforbid 2 in 2").stdout
  expect output.contains("(the best 10 of 12)")
}

test "--top shortens the ranking" {
  ranking = """
    Next bolt to check (the best 1 of 3):
    Rank  Bolt  Risk if sound or replaced  Risk if left weak
       1     3                       1/10               7/25

    """

  expect weakbolts("ring --top 1 --exact").stdout.ends_with(ranking)
  expect weakbolts("ring --top {Int.max_value()}").stdout == five_bolts_report
  expect weakbolts("ring --top 0").exit_code == 2
  expect weakbolts("ring --top -1").stderr.contains("at least 1")
}

test "the report says why it suggests no bolt" {
  (findings, reason) = each(
    ("weak 5 1", "The bolts found weak already break a rule"),
    ("weak 1 3\nsound 2 4 5", "No single check would lower the risk."),
    ("unreachable 1-5", "No single check would lower the risk."),
  )

  expect weakbolts("-", "bolts 5\nchance 1%\nforbid 2 in 2\n{findings}").stdout.contains(reason)
}

test "unreachable bolts count in every chance, but aren't ranked or planned" {
  input = """
    bolts 7
    forbid 2 in 3
    chance 5%
    chance 20% at 7-1
    unreachable 7-1
    unreachable 1
    """

  stdout = """
    A ring of 7 bolts, with 0 found weak and 0 found sound
    Forbidden: 2 or more weak among any 3 in a row
    Unreachable: 2 of 7

    Chance of a forbidden cluster: 9.66697%
    Exactly: 966697/10000000

    By number of weak bolts:
    Weak  Patterns  Forbidden    Chance  With a cluster  Risk if so
       0         1          0  49.5220%              0%          0%
       1         7          0  37.7931%              0%          0%
       2        21         14  10.9830%        7.96501%    72.5215%
     3-7        99         99  1.70196%        1.70196%        100%

    Next bolt to check (the best 5 of 5):
    Rank  Bolt  Risk if sound or replaced  Risk if left weak
       1     2                   7.94500%           42.3844%
       2     6                   7.94500%           42.3844%
       3     3                   8.48650%           32.0959%
       4     5                   8.48650%           32.0959%
       5     4                   9.02800%           21.8074%

    Plan (each step takes the earlier bolts to be sound):
    Step  Bolt  Risk if sound or replaced  Risk if left weak
       1     2                   7.94500%           42.3844%
       2     6                   6.14000%           42.2400%

    """

  expect weakbolts("- --top 10 --plan 2", input) == CommandResult { stdout }
}

test "a bolt with a chance of 0 counts in the patterns, but isn't ranked" {
  input = """
    bolts 5
    forbid 2 in 2
    chance 1/3
    chance 0 at 2
    sound 4
    """

  stdout = """
    A ring of 5 bolts, with 0 found weak and 1 found sound
    Forbidden: 2 or more weak among any 2 in a row

    Chance of a forbidden cluster: 11.1111%
    Exactly: 1/9

    By number of weak bolts:
    Weak  Patterns  Forbidden  Chance  With a cluster  Risk if so
       0         1          0    8/27               0           0
       1         4          0     4/9               0           0
       2         6          3     2/9            2/27         1/3
       3         4          4    1/27            1/27           1
       4         1          1       0               0           -

    Next bolt to check (the best 2 of 2):
    Rank  Bolt  Risk if sound or replaced  Risk if left weak
       1     1                          0                1/3
       2     5                          0                1/3

    """

  expect weakbolts("- --all-rows --exact", input) == CommandResult { stdout }
}

test "a risk within a hair of 0% or 100% is shown as such in every table" {
  input = """
    bolts 3
    forbid 1 in 1
    chance 0.9999999 at 1
    chance 1e-9 at 2
    sound 3
    """

  stdout = """
    A ring of 3 bolts, with 0 found weak and 1 found sound
    Forbidden: 1 or more weak among any 1 in a row

    Chance of a forbidden cluster: >99.9999%
    Exactly: 9999999000000001/10000000000000000

    By number of weak bolts:
    Weak  Patterns  Forbidden       Chance  With a cluster  Risk if so
       0         1          0  1.00000e-5%              0%          0%
     1-2         3          3    >99.9999%       >99.9999%        100%

    Next bolt to check (the best 2 of 2):
    Rank  Bolt  Risk if sound or replaced  Risk if left weak
       1     1                1.00000e-7%               100%
       2     2                  >99.9999%               100%

    Plan (each step takes the earlier bolts to be sound):
    Step  Bolt  Risk if sound or replaced  Risk if left weak
       1     1                1.00000e-7%               100%
       2     2                         0%               100%

    """

  expect weakbolts("- --plan 2", input) == CommandResult { stdout }
}
