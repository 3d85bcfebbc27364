// The due bolts that a plan leaves out, and the parts of the report that they mustn't affect.
import server/scenarios { CommandResult }
import ./harness { FewBolts, weakbolts }
import ../model { FewPositions, Sketch }
import ../model_verdict { LimitSketch }

with scenarios

test "a plan with no steps isn't printed" {
  (findings, reason) = each(
    ("weak 5 1", "already inspected"),
    ("weak 1 3\nsound 2 4", "already inspected"),
    ("unreachable 1-5", "unreachable"),
  )

  input = "bolts 5\nchance 0\nforbid 2 in 2\n{findings}\n"
  plain = weakbolts("-", input)
  expect weakbolts("- --plan 2", input) == plain
  expect weakbolts("- --plan 2", input + "due 1")
    == CommandResult { ..plain, stdout: "{plain.stdout}\nDue but {reason}: 1\n" }
}

test "the due bolts that aren't steps are named under the plan" {
  input = """
    bolts 12
    forbid 3 in 5
    chance 5%
    weak 4
    sound 5
    unreachable 5-6 11
    due 11 9 5 4 6
    due 7 9 12-1 4 12
    accept 1%
    """

  stdout = """
    A ring of 12 bolts, with 1 found weak and 1 found sound
    Forbidden: 3 or more weak among any 5 in a row
    Unreachable: 3 of 12

    Chance of a forbidden cluster: 2.87001%
    Exactly: 293889160147/10240000000000

    By number of weak bolts:
    Weak  Patterns  Forbidden     Chance  With a cluster  Risk if so
       1         1          0   59.8737%              0%          0%
       2        10          0   31.5125%              0%          0%
       3        45         12   7.46348%        1.99026%    26.6667%
       4       120         89   1.04751%       0.776900%    74.1667%
    5-11       848        848  0.102850%       0.102850%        100%

    Next bolt to check (the best 2 of 8):
    Rank  Bolt  Risk if sound or replaced  Risk if left weak
       1     3                   1.82848%           22.6591%
       2     2                   2.02144%           18.9929%

    Plan (each step takes the earlier bolts to be sound):
    Step  Bolt  Risk if sound or replaced  Risk if left weak  Why
       1     9                   2.76572%           4.85154%  due
       2     7                   2.11671%           15.0969%  due
    Due but already inspected: 5 4
    Due but unreachable: 11 6
    Due but beyond this plan: 12 1

    Acceptable risk: 1.00000%
    Verdict: too high

    Work order:
    Bolt      Job  Risk if skipped
       4  replace         2.87001%
    Risk after the work: 0.449721%

    """

  expect weakbolts("- --top 2 --plan 2", input) == CommandResult { exit_code: 5, stdout }
}

test "the due bolts are named in place of a plan that has no steps" {
  input = """
    bolts 6
    forbid 2 in 2
    chance 10%
    sound 2 4 6
    unreachable 1
    due 2 1
    """

  stdout = """
    A ring of 6 bolts, with 0 found weak and 3 found sound
    Forbidden: 2 or more weak among any 2 in a row
    Unreachable: 1 of 6

    Chance of a forbidden cluster: 0%
    Exactly: 0

    By number of weak bolts:
    Weak  Patterns  Forbidden     Chance  With a cluster  Risk if so
       0         1          0   72.9000%              0%          0%
       1         3          0   24.3000%              0%          0%
       2         3          0   2.70000%              0%          0%
       3         1          0  0.100000%              0%          0%

    No single check would lower the risk.

    Due but already inspected: 2
    Due but unreachable: 1

    """

  expect weakbolts("- --plan 2", input) == CommandResult { stdout }
}

test "every due bolt is a step or is named under the plan, just once" (
  sketch: Sketch,
  unreachable: FewPositions,
  due: FewPositions,
  plan: FewBolts,
) {
  ring = model.with_due(model.with_unreachable(sketch.ring(), unreachable), due)
  var mentioned = List<Text>()
  input = model.file_for(ring, 0, due.on(ring))
  for line in weakbolts("- --plan {plan}", input).stdout.lines() {
    if line.words().list() is [_, number, _, _, "due"] { mentioned.push(number) }
    if line.starts_with("Due but ") and line.cut(':').1 is some(numbers) {
      for number in numbers.words() { mentioned.push(number) }
    }
  }

  expect mentioned.sorted() == ring.due.map(at => "{at + 1}").sorted()
}

test "due bolts have no part in the work order" {
  input = """
    bolts 10
    forbid 2 in 3
    chance 3%
    weak 5
    unreachable 10-1
    due 8
    accept 1%
    """

  stdout = """
    A ring of 10 bolts, with 1 found weak and 0 found sound
    Forbidden: 2 or more weak among any 3 in a row
    Unreachable: 2 of 10

    Chance of a forbidden cluster: 12.0026%
    Exactly: 120025883748871317/1000000000000000000

    By number of weak bolts:
    Weak  Patterns  Forbidden     Chance  With a cluster  Risk if so
       1         1          0   76.0231%              0%          0%
       2         9          4   21.1611%        9.40492%    44.4444%
       3        36         33   2.61786%        2.39971%    91.6667%
    4-10       466        466  0.197959%       0.197959%        100%

    Next bolt to check (the best 2 of 7):
    Rank  Bolt  Risk if sound or replaced  Risk if left weak
       1     3                   9.28102%               100%
       2     4                   9.28102%               100%

    Plan (each step takes the earlier bolts to be sound):
    Step  Bolt  Risk if sound or replaced  Risk if left weak   Why
       1     8                   11.8549%           16.7778%   due
       2     3                   9.12877%               100%  best

    Acceptable risk: 1.00000%
    Verdict: too high

    Work order:
    Bolt      Job  Risk if skipped
       2  inspect         1.02068%
       5  replace         11.7050%
       8  inspect         1.02068%
    Risk after the work: 0.692633%

    """

  expect weakbolts("- --top 2 --plan 2", input) == CommandResult { exit_code: 5, stdout }
}

test "without --plan, due bolts change nothing" {
  input = """
    bolts 8
    forbid 3 in 4
    chance 10%
    due 7 3
    """

  stdout = """
    A ring of 8 bolts, with 0 found weak and 0 found sound
    Forbidden: 3 or more weak among any 4 in a row

    Chance of a forbidden cluster: 1.88025%
    Exactly: 376049/20000000

    By number of weak bolts:
    Weak  Patterns  Forbidden      Chance  With a cluster  Risk if so
       0         1          0    43.0467%              0%          0%
       1         8          0    38.2638%              0%          0%
       2        28          0    14.8803%              0%          0%
       3        56         24    3.30674%        1.41718%    42.8571%
       4        70         64   0.459270%       0.419904%    91.4286%
     5-8        93         93  0.0431650%      0.0431650%        100%

    Next bolt to check (the best 2 of 8):
    Rank  Bolt  Risk if sound or replaced  Risk if left weak
       1     1                   1.23508%           7.68673%
       2     2                   1.23508%           7.68673%

    """

  expect weakbolts("- --top 2", input) == CommandResult { stdout }
}

test "due bolts change nothing but the plan, on any ring" (
  sketch: Sketch,
  unreachable: FewPositions,
  due: FewPositions,
  limit: LimitSketch,
  plan: FewBolts,
) {
  ring = model_verdict.with_limit(model.with_unreachable(sketch.ring(), unreachable), limit)
  input = model.file_for(ring, 0, due.on(ring))
  plain = weakbolts("- --exact", model.file_for(ring, 0))
  expect weakbolts("- --exact", input) == plain

  planned = weakbolts("- --exact --plan {plan}", input)
  others = planned.stdout.split_text("\n\n")
    .filter(section => not section.starts_with("Plan") and not section.starts_with("Due but"))
  expect CommandResult { ..planned, stdout: others.join("\n\n") } == plain
}
