// Which rings are refused as too large, and the wide rules that findings make quick.
import server/scenarios { CommandResult }
import ./harness { weakbolts }

with scenarios

fn refused_as_too_large(reason: Str) -> CommandResult {
  CommandResult {
    exit_code: 4,
    stderr: "weakbolts: {reason}; --no-limit will try anyway, and may use up the machine's memory\n",
  }
}

test "a ring of more than 10,000 bolts is refused, whatever follows its size" {
  size = each(10_001, 99_999_999_999, 1 << 48)
  rest = each("", "forbid 2 in 2\nsound 1-{size}\n", "waek 1\n", "# a\rb\n")
  expect weakbolts("-", "bolts {size}\n{rest}")
    == refused_as_too_large("a ring of {size} bolts is too large, as the limit is 10000")
}

test "--no-limit reads on past a size of more than 10,000" {
  expect weakbolts("- --no-limit", "bolts 10001\nforbid 3 in 2")
    == CommandResult { exit_code: 1, stderr: "weakbolts: line 2: 3 weak bolts can't be among 2\n" }
}

const costly_ring = "bolts 25\nforbid 2 in 3\nforbid 6 in 17\nchance 10%\n"

test "the first rule that's over the limit is named, whatever the chances" {
  (input, rule) = each(
    (costly_ring, "6 in 17"),
    ("bolts 48\nforbid 8 in 20\nchance 2%\n", "8 in 20"),
    ("bolts 48\nforbid 8 in 20\nchance 2%\nunreachable 1-48\n", "8 in 20"),
    ("bolts 48\nforbid 1 in 1\nforbid 8 in 20\nchance 0\n", "8 in 20"),
    ("bolts 48\nforbid 7 in 19\nforbid 8 in 20\nforbid 6 in 17\nchance 1\n", "7 in 19"),
  )

  expect weakbolts("-", input) == refused_as_too_large("the ring is too large for the rule {rule}")
}

test "--no-limit answers a ring whose rule is over the limit" {
  stdout = """
    A ring of 25 bolts, with 0 found weak and 0 found sound
    Forbidden: 2 or more weak among any 3 in a row
    Forbidden: 6 or more weak among any 17 in a row

    Chance of a forbidden cluster: 33.6850%
    Exactly: 3368503963939090433065021/10000000000000000000000000

    By number of weak bolts:
    Weak  Patterns  Forbidden     Chance  With a cluster  Risk if so
       0         1          0   7.17898%              0%          0%
       1        25          0   19.9416%              0%          0%
       2       300         50   26.5888%        4.43147%    16.6667%
       3      2300       1025   22.6497%        10.0939%    44.5652%
       4     12650       9150   13.8415%        10.0118%    72.3320%
       5     53130      48125   6.45937%        5.85088%    90.5797%
       6    177100     173950   2.39236%        2.34981%    98.2213%
       7    480700     480375  0.721505%       0.721017%    99.9324%
    8-25  32828226   32828226  0.226131%       0.226131%        100%

    Next bolt to check (the best 3 of 25):
    Rank  Bolt  Risk if sound or replaced  Risk if left weak
       1     1                   31.6742%           51.7825%
       2     2                   31.6742%           51.7825%
       3     3                   31.6742%           51.7825%

    """

  expect weakbolts("- --top 3 --no-limit", costly_ring) == CommandResult { stdout }
}

test "any rule is answered once only 24 bolts are uninspected" {
  stdout = """
    A ring of 25 bolts, with 0 found weak and 1 found sound
    Forbidden: 2 or more weak among any 3 in a row
    Forbidden: 6 or more weak among any 17 in a row

    Chance of a forbidden cluster: 31.6742%
    Exactly: 316742052999071244367099/1000000000000000000000000

    By number of weak bolts:
    Weak  Patterns  Forbidden     Chance  With a cluster  Risk if so
       0         1          0   7.97664%              0%          0%
       1        24          0   21.2711%              0%          0%
       2       276         46   27.1797%        4.52995%    16.6667%
       3      2024        902   22.1464%        9.86959%    44.5652%
       4     10626       7686   12.9187%        9.34438%    72.3320%
       5     42504      38500   5.74166%        5.20078%    90.5797%
       6    134596     132202   2.02021%        1.98428%    98.2213%
       7    346104     345870  0.577204%       0.576814%    99.9324%
    8-24  16241061   16241061  0.168411%       0.168411%        100%

    Next bolt to check (the best 3 of 24):
    Rank  Bolt  Risk if sound or replaced  Risk if left weak
       1     4                   29.5292%           50.9794%
       2    10                   29.5292%           50.9794%
       3     3                   29.5719%           50.5954%

    """

  expect weakbolts("- --top 3", costly_ring + "sound 7\n") == CommandResult { stdout }
}

test "findings bring a rule within the limit, and one on the whole ring has none" {
  input = "bolts 27\nforbid 2 in 3\nforbid 6 in 17\nforbid 8 in 27\nchance 10%\nsound 1\nweak 14\n"
  stdout = """
    A ring of 27 bolts, with 1 found weak and 1 found sound
    Forbidden: 2 or more weak among any 3 in a row
    Forbidden: 6 or more weak among any 17 in a row
    Forbidden: 8 or more weak among any 27 in a row

    Chance of a forbidden cluster: 51.9255%
    Exactly: 519254838159382556390413/1000000000000000000000000

    By number of weak bolts:
    Weak  Patterns  Forbidden     Chance  With a cluster  Risk if so
       1         1          0   7.17898%              0%          0%
       2        25          4   19.9416%        3.19066%    16.0000%
       3       300        127   26.5888%        11.2559%    42.3333%
       4      2300       1592   22.6497%        15.6776%    69.2174%
       5     12650      11147   13.8415%        12.1969%    88.1186%
       6     53130      51587   6.45937%        6.27177%    97.0958%
       7    177100     176555   2.39236%        2.38500%    99.6923%
    8-26  33308926   33308926  0.947636%       0.947636%        100%

    Next bolt to check (the best 3 of 25):
    Rank  Bolt  Risk if sound or replaced  Risk if left weak
       1    12                   46.5839%               100%
       2    13                   46.5839%               100%
       3    15                   46.5839%               100%

    """

  expect weakbolts("- --top 3", input) == CommandResult { stdout }
}

// Each window of 18 has one weak bolt, and 2,380 ways to hold five. Once it's replaced, that's
// 6,188.
const costly_once_replaced = "bolts 36\nforbid 2 in 3\nforbid 6 in 18\nchance 10%\nweak 1 19\n"

test "with accept, a rule is refused if replacing the weak bolts would put it over the limit" {
  more = each("accept 1%", "accept 1", "accept 1%\nunreachable 1", "accept 1%\nforbid 8 in 20")
  expect weakbolts("-", costly_once_replaced + more)
    == refused_as_too_large("the ring is too large for the rule 6 in 18")
}

test "replacements don't get a rule refused without accept, if out of reach, or with --no-limit" {
  set_time_limit(120s)
  (command, more, exit_code) =
    each(("-", "", 0), ("-", "accept 1\nunreachable 1 19", 0), ("- --no-limit", "accept 40%", 5))

  expect weakbolts(command, costly_once_replaced + more).exit_code == exit_code
}

// Any two of the four bolts that are left would make eight with the six that were found.
test "a wide rule is no trouble once few bolts are left to inspect" {
  input = "bolts 48\nforbid 8 in 20\nchance 1/2\nweak 1-6\nsound 7-44"
  expect weakbolts("-", input).stdout.contains("Exactly: 11/16\n")
}

test "a wide rule is no trouble if the last bolts already break it" {
  input = """
    bolts 48
    forbid 6 in 16
    chance 2%
    weak 41-46
    """

  stdout = """
    A ring of 48 bolts, with 6 found weak and 0 found sound
    Forbidden: 6 or more weak among any 16 in a row

    Chance of a forbidden cluster: 100%
    Exactly: 1

    By number of weak bolts:
    Weak    Patterns   Forbidden  Chance  With a cluster  Risk if so
    6-48  4.39805e12  4.39805e12    100%            100%        100%

    The bolts found weak already break a rule, so no check would lower the risk.
    Once a weak bolt has been replaced, list it as sound.

    """

  expect weakbolts("-", input) == CommandResult { stdout }
}

test "a wide rule is no trouble if the bolts that are left to inspect come first" {
  input = """
    bolts 66
    forbid 10 in 33
    chance 2%
    sound 23-66
    """

  stdout = """
    A ring of 66 bolts, with 0 found weak and 44 found sound
    Forbidden: 10 or more weak among any 33 in a row

    Chance of a forbidden cluster: 5.31401e-10%
    Exactly: 12669576792818720725133293/2384185791015625000000000000000000000

    By number of weak bolts:
     Weak  Patterns  Forbidden        Chance  With a cluster  Risk if so
        0         1          0      64.1171%              0%          0%
        1        22          0      28.7873%              0%          0%
        2       231          0      6.16870%              0%          0%
        3      1540          0     0.839279%              0%          0%
        4      7315          0    0.0813586%              0%          0%
        5     26334          0   0.00597737%              0%          0%
        6     74613          0  0.000345630%              0%          0%
        7    170544          0   1.61227e-5%              0%          0%
        8    319770          0   6.16940e-7%              0%          0%
        9    497420          0   1.95854e-8%              0%          0%
    10-22   3096514    3096514  5.31401e-10%    5.31401e-10%        100%

    Next bolt to check (the best 2 of 22):
    Rank  Bolt  Risk if sound or replaced  Risk if left weak
       1     1               2.95213e-10%        1.21046e-8%
       2     2               2.95213e-10%        1.21046e-8%

    """

  expect weakbolts("- --top 2", input) == CommandResult { stdout }
}
