# Notes

## Open questions
None.

## Rules that must always hold
1. Every chance is exact before it's rounded, including both risks beside a ranked or planned bolt.
   A risk is the sum of the chances of all the patterns that fit the findings and break a rule. Each
   counts once, however many rules it breaks, and even if its cluster crosses the point where
   numbering starts.
2. The breakdown by number of weak bolts adds up to the overall chance before it's rounded, whether
   or not several numbers share a row.
3. A risk that's possible is never shown as 0%, and one that isn't certain is never shown as 100%.
4. Rotating all the input around the ring never changes the overall chance, the verdict, or whether
   the ring is too large, with or without `accept`.
5. Only a reachable, uninspected bolt is ranked, planned or given an inspection, and only a
   reachable one that was found weak is given a replacement. No ranking, plan or work order has a
   bolt twice.
6. No bolt is ranked above one that would leave less risk.
7. With `--plan`, every due bolt is either a step or named under the plan, just once, and no `best`
   step comes before a `due` one. Due bolts affect nothing but the plan, not even the exit code.
8. Doing a work order leaves exactly the risk that it states, which is acceptable, and skipping any
   one job leaves too much.
9. A ring is called beyond help just when no set of jobs would make it acceptable.
10. A finding for an uninspected bolt never makes a ring too large, with or without `accept`.
11. A file that isn't refused gets the same report with or without `--no-limit`.
12. A range that ends below its start never marks more than half of the ring.
13. A `#` just before a bolt's number never drops that bolt from a list without a word.

## Other rules
**The file**
- A rule wider than the ring is refused.
- A finding overrides a bolt's chance. Each bolt needs one or the other, and nothing is guessed.
- A line other than `bolts` may be repeated, but two different chances or findings for one bolt are
  refused. So are two different acceptable risks, though one may be written in two ways, as `9/16`
  and `56.25%`.
- An unreachable bolt may have either finding. Each counts once in the Unreachable line, however
  often it's listed.
- A chance may have up to 5,000 digits, which is the big-number library's limit, and an exponent of
  up to that many either way.
- Lines end with LF or CR LF. A line with another kind of break inside it, such as a lone CR, is
  refused, even if that's in a comment.
- Only a line's first `#` can be a mistake, and only before a digit from 0 to 9. That's reported
  ahead of any mistake in the line's bolts or chance.

**The size limits**
- A ring of more than 10,000 bolts is refused at its `bolts` line, ahead of any mistake on a later
  line. As with a mistake, the message comes once the input has ended. A size above 2^48 is a
  mistake, with or without `--no-limit`.
- Any mistake in the file is reported ahead of a rule that's over the size limit. Of several such
  rules, the message names the first in the file, whether it's over the limit now or only once the
  weak bolts are replaced. That refusal comes even if the verdict would need no work.

**The report**
- A bolt whose chance is 0 or 1 is still uninspected, and Patterns counts it both ways.
- The number of weak bolts includes those that were found. A row that has no chance shows `-` for
  Risk if so.
- If the bolts found weak already break a rule, the report says so in place of a ranking. Otherwise,
  if no bolt is ranked, it says that no single check would lower the risk, even where a check of an
  unreachable bolt would.
- A plan follows either of those messages. It may have `best` steps even then, since a check can
  start to help once the due bolts are sound.
- A due bolt that's left out of the plan uses up none of its N steps. The plan has its Why column
  even if every due bolt is left out.
- A count is only rounded if it's a trillion or more. The overall chance is always given exactly
  too.
- A risk that's too high may be printed with the same six digits as the acceptable one, since the
  verdict and the work order go by exact values. `--exact` shows the difference.
