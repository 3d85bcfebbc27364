// The steps of a plan, with and without due bolts.
import server/scenarios { CommandResult }
import ./harness { five_bolts, five_bolts_report, weakbolts }

with scenarios

test "--plan stops when no risk is left" {
  plan = """

    Plan (each step takes the earlier bolts to be sound):
    Step  Bolt  Risk if sound or replaced  Risk if left weak
       1     3                   10.0000%           28.0000%
       2     5                         0%               100%

    """

  expect weakbolts("ring --plan 3") == CommandResult { stdout: five_bolts_report + plan }
}

test "a plan starts with the due bolts, and chooses the rest around them" {
  input = """
    bolts 16
    forbid 2 in 2
    chance 2%
    due 2, 6
    """

  stdout = """
    A ring of 16 bolts, with 0 found weak and 0 found sound
    Forbidden: 2 or more weak among any 2 in a row

    Chance of a forbidden cluster: 0.625849%
    Exactly: 9549696548556025105199201/1525878906250000000000000000

    By number of weak bolts:
    Weak  Patterns  Forbidden        Chance  With a cluster  Risk if so
       0         1          0      72.3798%              0%          0%
       1        16          0      23.6342%              0%          0%
       2       120         16      3.61748%       0.482331%    13.3333%
       3       560        208     0.344522%       0.127965%    37.1429%
       4      1820       1160    0.0228510%      0.0145643%    63.7363%
       5      4368       3696   0.00111923%    0.000947041%    84.6154%
       6      8008       7672   4.18760e-5%     4.01189e-5%    95.8042%
       7     11440      11376   1.22087e-6%     1.21404e-6%    99.4406%
       8     12870      12868   2.80303e-8%     2.80259e-8%    99.9845%
    9-16     26333      26333  5.15831e-10%    5.15831e-10%        100%

    Next bolt to check (the best 2 of 16):
    Rank  Bolt  Risk if sound or replaced  Risk if left weak
       1     1                  0.548583%           4.41187%
       2     2                  0.548583%           4.41187%

    Plan (each step takes the earlier bolts to be sound):
    Step  Bolt  Risk if sound or replaced  Risk if left weak   Why
       1     2                  0.548583%           4.41187%   due
       2     6                  0.471257%           4.33757%   due
       3     4                  0.392368%           4.33683%  best
       4     8                  0.314168%           4.22415%  best

    """

  expect weakbolts("- --top 2 --plan 4", input) == CommandResult { stdout }
}

test "due bolts that don't all fit are taken in the file's order" {
  input = """
    bolts 12
    forbid 3 in 5
    chance 5%
    chance 20% at 5-6
    weak 4
    sound 8
    due 10
    due 12-2
    """

  stdout = """
    A ring of 12 bolts, with 1 found weak and 1 found sound
    Forbidden: 3 or more weak among any 5 in a row

    Chance of a forbidden cluster: 10.4380%
    Exactly: 16700722573/160000000000

    By number of weak bolts:
    Weak  Patterns  Forbidden     Chance  With a cluster  Risk if so
       1         1          0   42.4589%              0%          0%
       2        10          0   39.1069%              0%          0%
       3        45         15   14.8856%        7.38767%    49.6296%
       4       120         92   3.11060%        2.61228%    83.9801%
    5-11       848        848  0.437994%       0.437994%        100%

    Next bolt to check (the best 2 of 10):
    Rank  Bolt  Risk if sound or replaced  Risk if left weak
       1     5                   4.32972%           34.8709%
       2     6                   5.10157%           31.7835%

    Plan (each step takes the earlier bolts to be sound):
    Step  Bolt  Risk if sound or replaced  Risk if left weak  Why
       1    10                   10.3440%           12.2223%  due
       2    12                   9.87445%           19.2661%  due
       3     1                   8.88360%           28.7007%  due
    Due but beyond this plan: 2

    """

  expect weakbolts("- --top 2 --plan 3", input) == CommandResult { stdout }
}

test "a due bolt is planned even if its check lowers nothing" {
  input = """
    bolts 6
    forbid 2 in 2
    chance 1/10
    sound 2 4
    due 3  # between two sound bolts
    """

  stdout = """
    A ring of 6 bolts, with 0 found weak and 2 found sound
    Forbidden: 2 or more weak among any 2 in a row

    Chance of a forbidden cluster: 1.90000%
    Exactly: 19/1000

    By number of weak bolts:
    Weak  Patterns  Forbidden      Chance  With a cluster  Risk if so
       0         1          0  6561/10000               0           0
       1         4          0    729/2500               0           0
       2         6          2    243/5000         81/5000         1/3
       3         4          3      9/2500        27/10000         3/4
       4         1          1     1/10000         1/10000           1

    Next bolt to check (the best 2 of 3):
    Rank  Bolt  Risk if sound or replaced  Risk if left weak
       1     6                          0             19/100
       2     1                      1/100               1/10

    Plan (each step takes the earlier bolts to be sound):
    Step  Bolt  Risk if sound or replaced  Risk if left weak   Why
       1     3                    19/1000            19/1000   due
       2     6                          0             19/100  best

    """

  expect weakbolts("- --top 2 --plan 6 --exact", input) == CommandResult { stdout }
}

test "a plan says why even if none of the due bolts can be checked" {
  due = each("1", "2", "1 2")
  input = "{five_bolts}\ndue {due}"
  plan = """

    Plan (each step takes the earlier bolts to be sound):
    Step  Bolt  Risk if sound or replaced  Risk if left weak   Why
       1     3                   10.0000%           28.0000%  best
    Due but already inspected: {due}

    """

  expect weakbolts("- --plan 1", input) == CommandResult { stdout: five_bolts_report + plan }
}

test "due bolts are planned even if the weak bolts already break a rule" {
  input = """
    bolts 6
    forbid 2 in 2
    chance 10%
    weak 6-1
    due 4 3
    """

  stdout = """
    A ring of 6 bolts, with 2 found weak and 0 found sound
    Forbidden: 2 or more weak among any 2 in a row

    Chance of a forbidden cluster: 100%
    Exactly: 1

    By number of weak bolts:
    Weak  Patterns  Forbidden  Chance  With a cluster  Risk if so
     2-6        16         16    100%            100%        100%

    The bolts found weak already break a rule, so no check would lower the risk.
    Once a weak bolt has been replaced, list it as sound.

    Plan (each step takes the earlier bolts to be sound):
    Step  Bolt  Risk if sound or replaced  Risk if left weak  Why
       1     4                       100%               100%  due
       2     3                       100%               100%  due

    """

  expect weakbolts("- --plan 3", input) == CommandResult { stdout }
}

test "due bolts are planned even where no single check would lower the risk" {
  input = """
    bolts 6
    forbid 2 in 2
    chance 10%
    sound 2 4 6
    due 5
    """

  stdout = """
    A ring of 6 bolts, with 0 found weak and 3 found sound
    Forbidden: 2 or more weak among any 2 in a row

    Chance of a forbidden cluster: 0%
    Exactly: 0

    By number of weak bolts:
    Weak  Patterns  Forbidden     Chance  With a cluster  Risk if so
       0         1          0   72.9000%              0%          0%
       1         3          0   24.3000%              0%          0%
       2         3          0   2.70000%              0%          0%
       3         1          0  0.100000%              0%          0%

    No single check would lower the risk.

    Plan (each step takes the earlier bolts to be sound):
    Step  Bolt  Risk if sound or replaced  Risk if left weak  Why
       1     5                         0%                 0%  due

    """

  expect weakbolts("- --plan 2", input) == CommandResult { stdout }
}

// Bolts 1-3 are sure to be weak, and so are 6-7. No one check breaks up both clusters.
test "a check may start to help once the due bolts are sound" {
  input = "bolts 9\nforbid 2 in 2\nchance 0\nchance 1 at 1-3 6-7\ndue 7"
  ending = """
    No single check would lower the risk.

    Plan (each step takes the earlier bolts to be sound):
    Step  Bolt  Risk if sound or replaced  Risk if left weak   Why
       1     7                       100%               100%   due
       2     2                         0%               100%  best

    """

  expect weakbolts("- --plan 3", input).stdout.ends_with(ending)
}
