# Reviews

## 2027-01-08, of 50d7090
I found no wrong answer and no panic, and one bug of speed. Times are from `stet build`, on four
cores.

### What I tried
- 3,000 random rings of up to 11 bolts, against a model of my own that lists every pattern. They
  mixed several rules, chances of 0 and 1, findings, `unreachable`, `due`, `accept` at exactly the
  risk, and every option but `--no-limit`. Each line, apart from its spacing, and each exit code
  matched. So do the README's plan with due bolts and its work order.
- About 120 odd files and options: spellings of chances and ranges, 5,000 digits, encodings, line
  breaks and the same content twice. Also a file cut at every byte, a link, a full disk, and the
  report piped back in.
- About 35 larger rings for time and memory, some of them rotated. The one of 10,000 bolts had just
  ten left to inspect.

### Bug: a ring takes one second or three minutes, depending on where its numbering starts

    bolts 72
    forbid 10 in 36
    chance 2%
    sound 25-72

**Right answer:** 1.55376e-9%, in about a second. With `sound 1-48`, which is the same ring rotated,
the program takes 1.1 s. Where numbering starts should make no such difference, and a crew may well
have done all but the first 24 bolts. README.md warns that a ring may be slow, but also says that
the patterns which findings rule out cost nothing.

**What it did:** it printed nothing for 192 s, and then gave that answer. These do the same, at 2%:

| Bolts | Rule | Finding | Time | The same, rotated | Time |
|-:|-|-|-:|-|-:|
| 120 | 8 in 30 | `sound 25-120` | 67 s | `sound 1-96` | 1.2 s |
| 48 | 8 in 20 | `sound 25-48` | 23 s | `sound 1-24` | 0.8 s |
| 48 | 6 in 16 | `weak 41-46` | stopped at 150 s | `weak 1-6` | under 0.1 s |

In the last, the bolts found weak already break the rule, so the answer is 100%.

### For the owner to decide
README.md or NOTES.md allows each of these, but each could hurt a user. Unless it says otherwise,
the ring has 24 bolts at 2%, with 3 in 7.

1. **A long range typed backward can pass a ring, and the first line may not show it.** With
   `accept 8%`, `chance 10% at 3-20` gives 11.9269% and `too high`, but `chance 10% at 20-3` gives
   4.48674% and `acceptable`. README.md says to check the counts in the report's first line, which
   is the same for both, since it counts only findings. It doesn't show `due 20-3` either. Should
   the report repeat the chances and the due bolts?
2. **A `#` before a bolt's number drops the rest of the list.** With `accept 2%`, `weak 3, #4, #5`
   gives 1.73616% and `acceptable`, where `weak 3 4 5` gives 100%. Only "1 found weak" shows it.
   Should a `#` that's followed by a digit be refused in a list of bolts?
3. **A due bolt can be missing from the plan without a word.** With `weak 4`, `sound 5`,
   `unreachable 6` and `due 4 5 6 7`, the only due step is 7. The ticket says that due bolts are
   checked "whatever the risk", so a crew that follows the plan misses three. This is the open
   question in NOTES.md. Nor does the report say that `--plan 4` cuts two bolts from `due 1-6`.
4. **"No single check would lower the risk" may be untrue.** It's printed where only unreachable
   bolts would lower it, as with `unreachable 1-24`, so nobody learns that reaching one would help.
5. **A ring within the size limits can take gigabytes in seconds.** Take 120 bolts with 31 in 60,
   and every odd one sound. No 60 in a row can hold 31 weak, so the answer is 0%. I stopped it at
   6 GB, after 5 s. With 96 bolts and 25 in 48, I stopped it at 60 s and 5.5 GB.
6. **Listing a replaced bolt as sound can get a ring refused.** 30 bolts with 6 in 18 and
   `weak 1 16` are answered in 0.1 s. With `sound 1 16` instead, the ring is too large. That fits
   the limit as it's written, but a reader of rule 9 in NOTES.md wouldn't expect it.
7. **Several rules together are slower than the README's tables suggest.** 96 bolts with 2 in 2,
   3 in 7 and 4 in 16 took 19 s, and 71 s with `accept 0.1%`.

## 2027-01-08, of 165b9c5
The code is the same as in the review above, so I looked where that one didn't. I found no wrong
answer and no panic, and two more bugs of speed. Times are from `stet build`, on four cores.

### What I tried
- 600 random rings of 12 to 48 bolts, most of them uninspected, against a model of my own that
  sweeps around the ring. They had up to three rules of width 2 to 5, and some had one as wide as
  the ring too. Every exact figure, ranking, plan, work order and exit code matched.
- The speed that an earlier ticket asks of a work order: 96 bolts at 2% with 3 in 7, with 100 random
  sets of findings. None took over 0.4 s. With `accept 0`, 15 plain rings got the fewest jobs.
- About 40 more rings for time: wide rules, rules as wide as the ring, a 17-digit chance for each
  bolt, bolts whose chance is 1, and windows of 5,000 on 10,000 bolts.
- How it's run: a named pipe, a slow writer, nonblocking and closed streams, odd file names, one
  core, signals, and limits on memory, stack and file size. Each gave a report, or failed with a
  fitting exit code.

### Bug 1: a limit on the total of weak bolts turns four seconds into three minutes

    bolts 120
    forbid 4 in 10
    forbid 20 in 120
    chance 2%

**Right answer:** 0.135654%, in a few seconds. Both rules are in the README's table, and alone they
took 3.8 s and 0.1 s. The second only limits the number of weak bolts, so the answer is already in
the `--exact --all-rows` report for the first rule, which took 3.7 s. Adding up its With a cluster
below 20 weak, and its Chance from 20 up, gave me the very same fraction.

**What it did:** it printed nothing for 169 s, used 413 MB, and then gave that answer. With
`forbid 12 in 120` it took 92 s, and 96 bolts with 4 in 10 and 10 in 96 took 42 s. Point 7 above is
about narrow rules, where I know of no such short way.

### Bug 2: a work order takes two minutes if some bolts with high numbers are certain to be weak

    bolts 300
    forbid 3 in 7
    chance 2%
    chance 1 at 290-293
    accept 3%

**Right answer:** `too high` and a work order, in seconds. An engineer may well give a chance of 1
to try the worst case. The same ring rotated, with `chance 1 at 1-4`, takes 0.9 s, and
`chance 99.9% at 290-293` takes 1.2 s. README.md gives 3 s for 173 jobs on a ring of this size.

**What it did:** it printed nothing for 114 s, and then gave an order of 14 jobs. On 120 bolts with
4 in 10 and `accept 0.2%`, `chance 1 at 110-114` takes 52 s, and `chance 1 at 1-5` takes 5.5 s.
Unlike the bug in the review above, this needs no findings.

### For the owner to decide
README.md or NOTES.md allows each of these, but each could hurt a user.

1. **A comma in a bolt's number can pass a ring whose risk is 100%.** Take 1200 bolts at 0.1%, with
   3 in 3 and `accept 1%`. `weak 1199 1200 1` gives 100% and `too high`, but `weak 1,199 1,200 1`
   gives 0.200318% and `acceptable`. Both reports begin "A ring of 1,200 bolts, with 3 found weak",
   so the counts don't show the slip, and the report itself writes the comma. Should the report list
   the weak bolts, or at least write 1200?
2. **Where numbering starts can double the crew's work.** The ring in bug 2 gets 14 jobs, and 6 once
   it's rotated. Inspecting 283, 290-293 and 300 would do, and leaves 2.97423%. On 96 bolts with
   `accept 1%`, `chance 1 at 1-4` gets just those four jobs. `chance 1 at 90-93` gets 1-3 and 88-92,
   which leaves bolt 93 in place, though it's certain to be weak. The three steps give ties to the
   lower number, and at 100% every inspection ties. Should such a tie go to the likelier bolt?
3. **A ring at 100% can get no advice.** With 96 bolts at 2%, 3 in 7 and `chance 1 at 1-4`, the report
   says "No single check would lower the risk", and `--plan 3` prints no plan, though two checks
   would lower it. Only a work order names the bolts. Should the message point to `accept`?
