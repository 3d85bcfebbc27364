# Weak Bolts Side by Side

A turbine blade is held on by a ring of bolts, and any of them may be weak. A few weak bolts that
are scattered around the ring matter less than the same number close together, where they leave one
part of the blade poorly held. So an engineer sets rules, such as "no three weak among any seven
neighbors". A group of weak bolts that breaks such a rule is a *forbidden cluster*.

`weakbolts` is a command for that engineer. You give it the size of the ring, the rules, each bolt's
chance of being weak, and what inspections have found so far. It works out the exact chance of a
forbidden cluster, which is the ring's *risk*, and says which bolts to inspect next. If you say how
much risk is acceptable, it also says whether the ring meets that, and if not, what work would.

## Running it
Describe the ring in a text file. This one is examples/blade.txt:

    bolts 24             # numbered 1 to 24, with 24 next to 1
    forbid 3 in 7        # no three weak among any seven neighbors
    forbid 2 in 2        # and no two side by side
    chance 2%            # each bolt's chance of being weak
    chance 1/10 at 23-2  # these four are corroded
    weak 4               # what inspections have found
    sound 5 12-15

Build the command, and run it on that file. Here it's asked for the best four bolts to check, and
for a plan of three checks:

    stet build -o tmp/weakbolts
    tmp/weakbolts examples/blade.txt --top 4 --plan 3

It prints this report:

    A ring of 24 bolts, with 1 found weak and 5 found sound
    Forbidden: 3 or more weak among any 7 in a row
    Forbidden: 2 or more weak among any 2 in a row

    Chance of a forbidden cluster: 9.09601%
    Exactly: 555176604895959570830471239/6103515625000000000000000000

    By number of weak bolts:
    Weak  Patterns  Forbidden       Chance  With a cluster  Risk if so
       1         1          0     49.4464%              0%          0%
       2        18          1     36.1038%        1.00911%    2.79503%
       3       153         50     11.8157%        5.85025%    49.5126%
       4       816        550     2.30370%        1.91545%    83.1466%
       5      3060       2815    0.300453%       0.291299%    96.9533%
       6      8568       8503   0.0279348%      0.0278728%    99.7782%
    7-19    249528     249528  0.00203321%     0.00203321%        100%

    Next bolt to check (the best 4 of 18):
    Rank  Bolt  Risk if sound or replaced  Risk if left weak
       1     2                   6.29692%           34.2879%
       2     1                   6.43738%           33.0237%
       3    24                   6.57494%           31.7857%
       4    23                   6.70943%           30.5753%

    Plan (each step takes the earlier bolts to be sound):
    Step  Bolt  Risk if sound or replaced  Risk if left weak
       1     2                   6.29692%           34.2879%
       2     1                   4.15414%           25.5819%
       3     3                   2.19810%               100%

So this ring's risk is about 9.1%, and checking bolt 2 would bring it down to about 6.3%. After each
inspection, add what you found to the file, and run the command again.

| Option | What it does |
|-|-|
| `--top N` | Ranks N bolts in place of 10 |
| `--plan N` | Adds a plan of up to N checks |
| `--exact` | Shows every chance as a fraction, and every count in full |
| `--all-rows` | Gives each number of weak bolts a row, even where a cluster is certain |
| `--no-limit` | Lifts both size limits, and so may use up the machine's memory |

## The file
The `bolts` line comes first, and the other lines may be in any order. Give `-` in place of the
file's name to read standard input. Each bolt is taken to be weak or sound independently of the
rest.

| Line | Meaning |
|-|-|
| `bolts N` | The ring's size |
| `forbid K in W` | K or more weak among any W in a row is a cluster. Give one rule or several. If W is the ring's size, it limits the total |
| `chance P` | The chance of weakness of each bolt that has none of its own |
| `chance P at BOLTS` | The chance for some bolts |
| `weak BOLTS`, `sound BOLTS` | Findings. List a bolt that has been replaced as sound |
| `unreachable BOLTS` | Bolts that can't be inspected or replaced. They count in every chance, but are never ranked, planned or given a job |
| `due BOLTS` | Bolts to check at the next visit, whatever the risk. A plan starts with them. Such lines add up |
| `accept P` | The highest acceptable risk, which adds a verdict |

Write P as `0.02`, `2e-2`, `2%` or `1/50`, and BOLTS as `1, 5-8 23-2`. A range counts upward, and
goes on past the last bolt. A comma always separates two bolts, so write bolt 1024 without one.

A `#` starts a comment. On a line that lists bolts, it's a mistake if a digit follows that `#` at
once, as in `weak 3, #4`. **With a space it's still a comment,** so `weak 3 # 4` lists one bolt.

A range that ends below its start may cover at most half of the ring. So on 24 bolts `15-12` is
refused, and you write `12-15` or `15-24 1-12`. **A long range typed backward still isn't caught:**
`20-3`, typed for `3-20`, is read as the eight bolts from 20 around to 3. The counts in the report's
first line only catch such a slip on a `weak` or `sound` line. The report's Unreachable line has a
count too, but `chance` and `due` lines have none, so check their ranges in the file itself.

## Reading the report
A *pattern* is one way for each of the bolts to be weak or sound. The first table has a row for each
number of weak bolts that the findings allow.

- **Patterns** counts the ways to have that many weak bolts which fit the findings, and
  **Forbidden** those that break a rule.
- **Chance** is the chance of that many weak bolts. **With a cluster** is the chance of that many
  and a forbidden cluster, so that column adds up to the overall chance. **Risk if so** is the
  chance of a cluster, supposing that many are weak.
- The **ranking** assumes that a bolt that's found weak is replaced, and puts first the one that
  then leaves the least risk. A tie goes to the lower number. A bolt is only ranked if checking it
  would lower the risk.
- A **plan** is for checking several bolts in one visit. After any bolts that are due, each step
  is the best after those before it, and the plan ends early if no check would lower the risk.
  Another set of the same size may be better as a whole.

Percentages and very large counts are rounded to six significant digits, with halves going up.

## Bolts that are due
If the maintenance schedule names bolts for the next visit, add them to the example file:

    due 8 1

With `--plan 4`, the plan then starts with them, and chooses its other checks around them:

    Plan (each step takes the earlier bolts to be sound):
    Step  Bolt  Risk if sound or replaced  Risk if left weak   Why
       1     8                   8.84232%           21.5272%   due
       2     1                   6.16128%           32.9716%   due
       3     2                   4.01293%           25.4965%  best
       4     3                   2.05401%               100%  best

Due bolts come in the file's order, even where a check lowers nothing. They count toward `--plan N`,
so if they don't all fit, the plan is the first N. They change nothing but the plan.

A due bolt gets no step if it has a finding, is unreachable or doesn't fit. The plan then ends with
lines like these, which stand alone if it has no steps:

    Due but already inspected: 4 5
    Due but unreachable: 6
    Due but beyond this plan: 12 1

A bolt goes on the first line that applies, in the file's order. One that's listed twice is planned
or named once, at its first place. Without `--plan`, nothing is said of due bolts.

## The verdict and the work order
To learn whether the ring is safe enough, and what to do if it isn't, add these lines to the example
file:

    unreachable 24-1     # these can't be inspected or replaced
    accept 2%            # the highest risk that's acceptable

The report then ends with:

    Acceptable risk: 2.00000%
    Verdict: too high

    Work order:
    Bolt      Job  Risk if skipped
       2  inspect         2.63505%
       4  replace         4.45641%
      23  inspect         2.64646%
    Risk after the work: 1.49268%

A job is to **replace** a reachable bolt that was found weak, or to **inspect** a reachable one that
hasn't been, and replace it if it's weak. **Risk if skipped** is the risk with all the other jobs
done.

| Verdict | When | Exit code | Followed by |
|-|-|-|-|
| `acceptable` | The risk is at most the acceptable one | 0 | Nothing |
| `too high` | It's higher, and doing every job would be enough | 5 | A work order |
| `too high, whatever work is done` | Otherwise | 6 | The risk with every job done |

No job in an order can be skipped, but **a shorter order may exist.** It's chosen in three steps,
which `--top` and `--plan` don't change:

1. Take every replacement.
2. While the risk is too high, add the inspection that leaves the least risk, even if it lowers
   nothing. A tie goes to the bolt that's likelier to be weak, and then to the lower number.
3. While some job can be dropped with the risk still acceptable, drop the one that leaves the least
   risk. On a tie, drop the higher number.

## Exit codes
| Code | Meaning |
|-:|-|
| 0 | The risk is acceptable, or the file has no `accept` line, whatever the risk |
| 1 | The file has a mistake |
| 2 | An option is wrong, or the file can't be read |
| 3 | The report couldn't be written |
| 4 | The ring is too large |
| 5 | The risk is too high, and the report has a work order |
| 6 | The risk is too high, whatever work is done |
| 102 | Memory was refused |
| 141 | The reader of a pipe has gone away |

If the command fails, it exits with the failure's code and not the verdict's.

## How large a ring
Time and memory grow steeply with a rule's K and W, and time with about the cube of the ring's size.
So unless you give `--no-limit`, a ring is refused as too large in either of these cases:

1. It has more than 10,000 bolts.
2. It has more than 24 uninspected bolts, and for some rule K in W that's narrower than the ring,
   some W bolts in a row can hold exactly K-1 weak ones in more than 5,000 ways that fit the
   findings. A bolt found weak is one of the K-1, and the chances and other rules play no part. With
   no findings, 6 in 16 has 4,368 ways, and 6 in 17 has 6,188. With `accept`, a rule is also over
   the limit if it would be once every reachable bolt found weak is replaced.

A ring within these limits may still take many minutes, or need gigabytes of memory. Findings help,
since the patterns that they rule out cost nothing, and a ring's chances take about as long however
it's numbered. A plan works out the risks again at each step. A work order does so for each
inspection that it adds, and for every job each time that it drops one, so it can take far longer
than the rest of the report.

These times were measured together, on four cores, with a chance of 2% for each bolt:

| Bolts | Rules | With | Time | Memory |
|-:|-|-|-:|-:|
| 120 | 3 in 7 | | 0.1 s | 13 MB |
| 120 | 4 in 10 | | 2 s | 26 MB |
| 120 | 5 in 12 | | 34 s | 110 MB |
| 24 | 12 in 23 | | 13 s | 3.1 GB |
| 72 | 10 in 36 | 48 in a row found sound | 0.7 s | 110 MB |
| 1000 | 3 in 7 | | 4 s | 73 MB |
| 1000 | 3 in 7, and 250 in 1000 | | 33 s | 5.9 GB |
| 1000 | 3 in 7 | Every bolt due and planned | 15 s | 86 MB |
| 800 | 3 in 7 | `accept 0.1%`, which takes 529 jobs | 21 s | 61 MB |

## What's proved
Stet's prover has shown that the rules below hold for every ring, in any run that finishes. Its
proofs start once the file has been read, and end before the report is put together, apart from the
few rules here that say otherwise. `stet prove --list-claims` lists the claims, and src/meaning.stet
and src/jobs.stet define their terms.

**The overall chance**
- The chance is the sum over all the patterns that fit the findings and break a rule. Each counts
  once, and a cluster may cross the point where numbering starts.
- Rotating the ring leaves it unchanged.

**The breakdown,** with or without `--all-rows`
- Each number of weak bolts that the findings allow is in just one row, in order. Numbers share a
  row just where every pattern is forbidden, and never with `--all-rows`.
- Every column of every row is exact before it's rounded, and With a cluster then adds up to the
  overall chance. Risk if so is left out just where the row has no chance.

**The ranking and the plan**
- The ranking has just those reachable, uninspected bolts whose check would lower the risk, each
  once. Both risks beside each are exact, no bolt is above one that would leave less, and ties go to
  the lower number.
- A plan begins with the due bolts that are reachable and uninspected, in the order listed, or with
  as many of them as fit. Each later step is the bolt that would be ranked first once the earlier
  steps are sound. The Why column marks the due steps `due`, and the later ones `best`.
- Both risks beside every step are exact, with the earlier steps sound. No bolt in a plan was
  inspected or is unreachable, and none comes twice.
- A plan has as many steps as were asked for, or fewer once no due bolt is left and no single check
  would lower the risk.
- Each due bolt that isn't a step is picked for just one of the `Due but` lines, the first that
  applies, and no other bolt is.
- Listing bolts as due doesn't change the overall chance, the verdict or the least risk that work
  can leave.
- If the bolts found weak already break a rule, no single check would lower the risk.

**The verdict and the work order**
- A ring is acceptable just when its exact risk is at most the acceptable one.
- It's "too high, whatever work is done" just when no set of jobs would make it acceptable. The
  least risk that work can leave is then exact, and no jobs leave less.
- Rotating the ring and its unreachable bolts changes neither the verdict nor that least risk.
- Doing a work order leaves exactly the risk that it states, which is acceptable. Skipping any one
  job leaves exactly the risk beside it, which is too much.
- Each job replaces a reachable bolt found weak, or inspects a reachable uninspected one. They're in
  order of number, and no bolt has two.
- The inspection that step 2 picks next follows its rule, ties included.

**The figures**
- Only the impossible is written as 0%, and only the certain as 100%. Any other percentage is
  `>99.9999%` or reads as a number strictly between the two, so `100.000%` can't appear.
- A rounded percentage or count is the nearest number of six digits, with halves going up.
  `>99.9999%` stands for just those that would round to 100%.
- The overall chance, and each chance and count in a table, shows the value that was worked out for
  it, either rounded that way or exactly. Each row of a ranking, plan or work order names the right
  bolt, and a work order's names the right job.

**The size limits**
- The check of a ring's size refuses just those above 10,000. The check of its rules refuses just
  the rings in case 2 above, and picks the first rule that's over the limit.
  src/proofs/size_limit.stet defines the ways that it counts.
- Rotating a ring never changes whether those checks refuse it, and a finding for an uninspected
  bolt never makes them refuse it. Changing a finding can, as when a weak bolt is replaced and then
  listed as sound.

**The file**
- A range that ends below its start never stands for more than half of the ring.

Three things are checked as the program runs, and stop it if they fail: that each index is in range,
that no chance falls outside 0 to 1, and that reducing a fraction leaves no remainder. Given that
last check, a fraction's text is proved to have its chance's exact value.

## What's only tested
Nothing below is proved.

- The options are read correctly, and so is the file, apart from that one rule about ranges. This
  includes keeping a due bolt that's listed twice at its first place.
- The report is put together correctly: its wording and layout, the rows' labels, which rows,
  columns and tables it prints, and the cut at `--top`.
- The `Due but` lines print the bolts that were picked for them, in the file's order.
- Due bolts leave the breakdown, the ranking and the work order unchanged.
- A work order is the very one that the three steps leave.
- The verdict that was worked out is the one in the Verdict line and the exit code, and the risks
  printed outside the work order's table are the ones that were worked out.
- The size limits are checked at the right time, and `--no-limit` lifts them and changes nothing
  else.
- Each fraction is in lowest terms.
- Findings cut the work, wherever they lie, and a limit on the total doesn't add minutes to a ring
  of 120 bolts. Nothing is proved about time or memory.

Tests run the whole command with `--exact` on generated rings, and compare every line with a model
that looks at every pattern that fits the findings. Those rings have up to nine bolts, or up to 72
with at most six left to inspect. Only the small ones have unreachable bolts, due bolts or a
verdict.

To check a change, run `stet prove --thorough`, and then `stet test --thorough --scripts`. The tests
of the whole command are in src/command/, by subject, and those in test/ try the built program.
