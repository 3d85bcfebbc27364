# Notes

## Open questions
None.

## Rules that must always hold
1. The chance is exact: it's the sum of the chances of all the patterns that fit the findings and
   break a rule.
2. A cluster that crosses the point where numbering starts counts like any other.
3. A pattern that breaks several rules, or one rule in several places, is counted once.
4. The breakdown by number of weak bolts adds up to the overall chance before it's rounded, whether
   or not several numbers share a row.
5. A bolt that has been inspected is never suggested again, none is listed twice in the ranking or
   in a plan, and no bolt is ranked above one that would leave less risk.
6. Rotating all the input around the ring leaves the overall chance unchanged.
7. A risk that's possible is never shown as 0%, and one that isn't certain is never shown as 100%.
8. A range that ends below its start never marks more than half of the ring.
9. Rotating a ring never changes whether it's too large, and adding a finding never makes it too
   large. Both hold with `accept` too.
10. A file that isn't refused gets the same report with or without `--no-limit`.
11. Doing a work order leaves exactly the risk that it states, which is acceptable, and skipping any
    one job leaves too much.
12. No unreachable bolt is ranked, planned or given a job, no sound bolt gets a job, and no bolt is
    inspected again.
13. A ring is called beyond help just when no set of jobs would make it acceptable, and rotating the
    input never changes the verdict.
14. Both risks beside every step of a plan are exact.
15. No step that's marked `best` comes before one that's marked `due`.
16. Listing bolts as due changes nothing but the plan: the chances, the ranking, the verdict, the
    work order and the exit code stay as they were.
17. A `#` just before a bolt's number never drops that bolt from a list without a word.
18. With `--plan`, every due bolt is either a step or named under the plan, just once.

## Other rules
- The best bolt is the one that leaves the least risk once it's sound or replaced.
- A rule wider than the ring is refused.
- A ring of more than 10,000 bolts is refused at its `bolts` line, ahead of any mistake on a later
  line. As with a mistake, the message comes once the input has ended. A size above 2^48 is a
  mistake, with or without `--no-limit`.
- Any mistake in the file is reported ahead of a rule that's over the size limit. Of several such
  rules, the message names the first in the file, whether it's over the limit now or only once the
  weak bolts are replaced. That refusal comes even if the verdict would need no work.
- A finding overrides a bolt's chance. Each bolt needs one or the other, and nothing is guessed.
- A line may be repeated, but two different chances or findings for one bolt are refused. So are two
  different acceptable risks, though one may be written in two ways, as `9/16` and `56.25%`.
- An unreachable bolt may have either finding. Each counts once in the Unreachable line, however
  often it's listed.
- Lines end with LF or CR LF. A line with another kind of break inside it, such as a lone CR, is
  refused, even if that's in a comment.
- Only a line's first `#` can be a mistake, and only before a digit from 0 to 9. That's reported
  ahead of any mistake in the line's bolts or chance.
- A bolt whose chance is 0 or 1 is still uninspected, and Patterns counts it both ways.
- The number of weak bolts includes those that were found. Numbers that the findings rule out have
  no row, and one that has no chance shows `-` for Risk if so.
- A bolt is only ranked, or planned as `best`, if its check alone would lower the risk, so a plan may
  end early. Ties go to the lower number. If only unreachable bolts would lower it, the report says
  that no single check would.
- If the bolts found weak already break a rule, the report says so in place of a ranking.
- A plan follows either of those messages, though one with no steps has only its `Due but` lines,
  if any. It may have `best` steps even then, since a check can start to help once the due bolts are
  sound.
- A due bolt that's left out of the plan uses up none of its N steps. The plan has its Why column
  even if every due bolt is left out.
- Percentages, and counts of a trillion or more, are rounded to six significant digits, with halves
  going up. The overall chance is always given exactly too.
- The verdict and the work order go by exact values, so a risk that's too high may be printed with
  the same six digits as the acceptable one. `--exact` shows the difference.
- A chance may have up to 5,000 digits, which is the big-number library's limit, and an exponent of
  up to that many either way.
