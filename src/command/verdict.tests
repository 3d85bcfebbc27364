// The verdict and the work order, which an accept line adds.
import server/scenarios { CommandResult }
import ./harness { weakbolts }

with scenarios

test "a risk that's just the acceptable one passes" {
  input = """
    bolts 4
    forbid 2 in 2
    chance 1/2
    accept 9/16
    accept 56.25%
    """

  stdout = """
    A ring of 4 bolts, with 0 found weak and 0 found sound
    Forbidden: 2 or more weak among any 2 in a row

    Chance of a forbidden cluster: 56.2500%
    Exactly: 9/16

    By number of weak bolts:
    Weak  Patterns  Forbidden  Chance  With a cluster  Risk if so
       0         1          0    1/16               0           0
       1         4          0     1/4               0           0
       2         6          4     3/8             1/4         2/3
     3-4         5          5    5/16            5/16           1

    Next bolt to check (the best 1 of 4):
    Rank  Bolt  Risk if sound or replaced  Risk if left weak
       1     1                        3/8                3/4

    Acceptable risk: 9/16
    Verdict: acceptable

    """

  expect weakbolts("- --top 1 --exact", input) == CommandResult { stdout }
}

test "a risk that's too high gets a work order" {
  input = """
    bolts 16
    forbid 3 in 7
    forbid 2 in 2
    chance 2%
    chance 10% at 15-2
    weak 6
    sound 10-11
    unreachable 16-1
    accept 1.5%
    """

  stdout = """
    A ring of 16 bolts, with 1 found weak and 2 found sound
    Forbidden: 3 or more weak among any 7 in a row
    Forbidden: 2 or more weak among any 2 in a row
    Unreachable: 2 of 16

    Chance of a forbidden cluster: 9.01130%
    Exactly: 55000599693599617/610351562500000000

    By number of weak bolts:
    Weak  Patterns  Forbidden     Chance  With a cluster  Risk if so
       1         1          0   54.7022%              0%          0%
       2        13          2   34.3594%        2.23274%    6.49819%
       3        78         45   9.33769%        5.25558%    56.2835%
       4       286        267   1.44798%        1.37027%    94.6327%
    5-14      7814       7814  0.152710%       0.152710%        100%

    Next bolt to check (the best 3 of 11):
    Rank  Bolt  Risk if sound or replaced  Risk if left weak
       1     2                   6.97741%           27.3163%
       2     5                   7.15439%               100%
       3     7                   7.15439%               100%

    Acceptable risk: 1.50000%
    Verdict: too high

    Work order:
    Bolt      Job  Risk if skipped
       2  inspect         2.45621%
       6  replace         5.94440%
      15  inspect         2.45035%
    Risk after the work: 1.28549%

    """

  expect weakbolts("- --top 3", input) == CommandResult { exit_code: 5, stdout }
}

test "a ring whose weak bolts already break a rule gets a work order" {
  input = """
    bolts 10
    forbid 2 in 2
    chance 1%
    weak 9-2
    accept 2%
    """

  stdout = """
    A ring of 10 bolts, with 4 found weak and 0 found sound
    Forbidden: 2 or more weak among any 2 in a row

    Chance of a forbidden cluster: 100%
    Exactly: 1

    By number of weak bolts:
    Weak  Patterns  Forbidden  Chance  With a cluster  Risk if so
    4-10        64         64    100%            100%        100%

    The bolts found weak already break a rule, so no check would lower the risk.
    Once a weak bolt has been replaced, list it as sound.

    Acceptable risk: 2.00000%
    Verdict: too high

    Work order:
    Bolt      Job  Risk if skipped
       1  replace             100%
       9  replace             100%
    Risk after the work: 1.03930%

    """

  expect weakbolts("- --top 3", input) == CommandResult { exit_code: 5, stdout }
}

test "a ring that no single check would help gets a work order" {
  input = """
    bolts 6
    forbid 2 in 2
    chance 10%
    chance 1 at 3-6
    accept 0
    """

  stdout = """
    A ring of 6 bolts, with 0 found weak and 0 found sound
    Forbidden: 2 or more weak among any 2 in a row

    Chance of a forbidden cluster: 100%
    Exactly: 1

    By number of weak bolts:
    Weak  Patterns  Forbidden  Chance  With a cluster  Risk if so
       0         1          0       0               0           -
       1         6          0       0               0           -
       2        15          6       0               0           -
       3        20         18       0               0           -
     4-6        22         22       1               1           1

    No single check would lower the risk.

    Acceptable risk: 0
    Verdict: too high

    Work order:
    Bolt      Job  Risk if skipped
       1  inspect             1/10
       3  inspect                1
       5  inspect                1
    Risk after the work: 0

    """

  expect weakbolts("- --top 3 --exact", input) == CommandResult { exit_code: 5, stdout }
}

test "bolts that are certain to be weak are inspected, and not their neighbors" {
  input = """
    bolts 24
    forbid 3 in 7
    chance 2%
    chance 1 at 18-21
    accept 0.25%
    """

  stdout = """
    A ring of 24 bolts, with 0 found weak and 0 found sound
    Forbidden: 3 or more weak among any 7 in a row

    Chance of a forbidden cluster: 100%
    Exactly: 1

    By number of weak bolts:
    Weak  Patterns  Forbidden     Chance  With a cluster  Risk if so
       0         1          0         0%              0%           -
       1        24          0         0%              0%           -
       2       276          0         0%              0%           -
       3      2024        360         0%              0%           -
       4     10626       5280   66.7608%        66.7608%        100%
       5     42504      35520   27.2493%        27.2493%        100%
       6    134596     132444   5.28303%        5.28303%        100%
    7-24  16587165   16587165  0.706869%       0.706869%        100%

    No single check would lower the risk.

    Acceptable risk: 0.250000%
    Verdict: too high

    Work order:
    Bolt      Job  Risk if skipped
      18  inspect        0.902196%
      19  inspect        0.834937%
      20  inspect        0.834937%
      21  inspect        0.902196%
    Risk after the work: 0.165475%

    """

  expect weakbolts("- --top 1", input) == CommandResult { exit_code: 5, stdout }
}

test "a ring that no work would save gets its least risk" {
  input = """
    bolts 8
    forbid 2 in 3
    chance 10%
    weak 8
    sound 4
    unreachable 8-1, 4
    accept 5%
    """

  stdout = """
    A ring of 8 bolts, with 1 found weak and 1 found sound
    Forbidden: 2 or more weak among any 3 in a row
    Unreachable: 3 of 8

    Chance of a forbidden cluster: 35.0461%
    Exactly: 350461/1000000

    By number of weak bolts:
    Weak  Patterns  Forbidden    Chance  With a cluster  Risk if so
       1         1          0  53.1441%              0%          0%
       2         6          4  35.4294%        23.6196%    66.6667%
     3-7        57         57  11.4265%        11.4265%        100%

    Next bolt to check (the best 3 of 5):
    Rank  Bolt  Risk if sound or replaced  Risk if left weak
       1     2                   27.8290%               100%
       2     6                   27.8290%               100%
       3     7                   27.8290%               100%

    Plan (each step takes the earlier bolts to be sound):
    Step  Bolt  Risk if sound or replaced  Risk if left weak
       1     2                   27.8290%               100%
       2     6                   19.8100%               100%
       3     7                   10.9000%               100%
       4     3                   10.0000%           19.0000%

    Acceptable risk: 5.00000%
    Verdict: too high, whatever work is done
    Least risk that work can leave: 10.0000%

    """

  expect weakbolts("- --top 3 --plan 8", input) == CommandResult { exit_code: 6, stdout }
}

test "a limit on the total counts in the plan and in the work order" {
  input = """
    bolts 14
    forbid 3 in 5
    forbid 4 in 14
    chance 5%
    chance 20% at 13-1
    weak 7
    sound 8-10
    due 3
    accept 0.5%
    """

  stdout = """
    A ring of 14 bolts, with 1 found weak and 3 found sound
    Forbidden: 3 or more weak among any 5 in a row
    Forbidden: 4 or more weak among any 14 in a row

    Chance of a forbidden cluster: 6.18680%
    Exactly: 494943931/8000000000

    By number of weak bolts:
    Weak  Patterns  Forbidden    Chance  With a cluster  Risk if so
       1         1          0  35.7549%              0%          0%
       2        10          0  39.9890%              0%          0%
       3        45          6  18.6636%       0.594264%    3.18408%
    4-11       968        968  5.59254%        5.59254%        100%

    Next bolt to check (the best 3 of 10):
    Rank  Bolt  Risk if sound or replaced  Risk if left weak
       1     1                   3.61011%           16.4936%
       2    13                   3.61011%           16.4936%
       3    14                   3.61011%           16.4936%

    Plan (each step takes the earlier bolts to be sound):
    Step  Bolt  Risk if sound or replaced  Risk if left weak   Why
       1     3                   5.02857%           28.1931%   due
       2     1                   2.64207%           14.5746%  best
       3    13                   1.32257%           7.92007%  best

    Acceptable risk: 0.500000%
    Verdict: too high

    Work order:
    Bolt      Job  Risk if skipped
       1  inspect         1.30383%
       7  replace         2.11671%
      14  inspect         1.21098%
    Risk after the work: 0.288145%

    """

  expect weakbolts("- --top 3 --plan 3", input) == CommandResult { exit_code: 5, stdout }
}

test "weak bolts that are already over the limit on the total are replaced" {
  input = """
    bolts 12
    forbid 2 in 2
    forbid 3 in 12
    chance 1%
    weak 1 5 9
    accept 2%
    """

  stdout = """
    A ring of 12 bolts, with 3 found weak and 0 found sound
    Forbidden: 2 or more weak among any 2 in a row
    Forbidden: 3 or more weak among any 12 in a row

    Chance of a forbidden cluster: 100%
    Exactly: 1

    By number of weak bolts:
    Weak  Patterns  Forbidden  Chance  With a cluster  Risk if so
    3-12       512        512    100%            100%        100%

    The bolts found weak already break a rule, so no check would lower the risk.
    Once a weak bolt has been replaced, list it as sound.

    Acceptable risk: 2.00000%
    Verdict: too high

    Work order:
    Bolt      Job  Risk if skipped
       1  replace         2.18906%
       5  replace         2.18906%
       9  replace         2.18906%
    Risk after the work: 0.0639534%

    """

  expect weakbolts("- --plan 2", input) == CommandResult { exit_code: 5, stdout }
}
