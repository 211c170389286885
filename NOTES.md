# Notes

## Open questions
- A probe may take at most twice as long as it did, and a gap has to keep its error's words. To keep
  them, a probe calls `Error` once for each gap, where it used not to. If most quotes fail, and that
  call is much slower than the quote itself, the two clash. For now the words are kept (rule 21).
- A gap has to match billing's error, and testing it mustn't panic. Matching calls that error's own
  `Is`, `As` and `Unwrap`. If one of those recurses for ever, or a chain of them never ends or comes
  back to an equal error, the test can't finish, just as one of billing's error couldn't. For now no
  limit cuts such a search short.

## Rules that must always hold
1. The table shows what billing quoted for every stay on the grid, to the cent.
2. Nothing is said about a stay that wasn't probed, such as one between grid points.
3. A stay whose tries all failed is a gap. A failed quote is never shown as a fee, and never helps to
   make anything look cheap.
4. Every oddity is real: its stays were quoted at those fees, keep the car parked for the whole
   time, and cost less by just the saving that's shown.
5. No oddity of either kind on the grid is missed, and no split is cheaper than the one that's shown.
6. The worst comes first.
7. Whatever the fee function panics with or returns as an error, that try has failed, and a gap's
   error is safe to print, and to test against another error or for a type of error. The one
   exception, which README.md gives, is a value that overflows the stack when it's printed.
8. Billing is never asked for more quotes than the limit, and for none if the grid is refused. Each
   try is a quote, so retries count against the limit.
9. A grid is refused for its size only if it really has more stays than the limit, or is wider than
   a `time.Duration` can hold (292 years). One that wide is refused however few stays it has.
10. A probe gives either the whole report, or an error and no report. A search that was stopped
    never passes for a finished one. The same goes for a comparison.
11. A comparison asks billing nothing, and changes neither report.
12. A quote that failed in just one report never passes for a price cut, or makes an oddity look
    mended, new, larger or smaller.
13. The old table, with the changes put in, is the new table to the cent.
14. Each oddity of either report has exactly one verdict.
15. A stay's fee is one that billing quoted for that stay, and it's a gap only if none of its tries
    gave a fee.
16. Once a stay has a fee, billing isn't asked about it again.
17. With no retries, billing is asked about each stay just once.
18. No try begins once the probe is cancelled.
19. Billing that works when it's called directly works the same in a probe, and afterwards. Rule 7
    has the one exception.
20. A report or a comparison, or any copy of it, gives its own answers or says that it's closed.
21. A gap keeps the words that its last try's error had at that moment. It matches that error, but of
    the library's own errors it matches only `ErrGap`.
22. A report's number of gaps that were short of retries is exact.

## Other rules
- A stay lasts at least one step. The grid ends at its last whole step, `LongestStay` is rounded
  down to whole steps, and `ShortestLeg` is rounded up.
- Steps are elapsed time, so where clocks change, the grid's local times shift with them.
- Leaving later means the cheapest later exit that was probed, and the soonest if several tie.
- Reentering and leaving later are two separate kinds, so a split ends exactly at the stay's exit.
  A stay that gets cheaper only by doing both isn't listed.
- A driver may come straight back in, at the same grid time, and pays for each leg as a stay of its own.
- A negative fee is a fee. It's shown as quoted, and oddities may use it.
- A group has the oddities of one kind whose best-value leg has the same fee. That leg needn't be
  the cause, so one rate can show up in several groups. Worse means more cents saved on one stay.
- A band is one range of entries, of exits and of lengths, so a rate that repeats daily is listed
  again for each day.
- `ShortestLeg` only limits reentering. A shorter stay is still priced, and can be undercut by a
  later exit.
- Of equally cheap splits, one with the fewest legs is shown.
- Of two equal savings, the one on the shorter stay comes first, and then the earlier one.
- Equal cost is no oddity, and one cent is. A stay can have one oddity of each kind.
- A stay that's a gap has no oddity, but `CheapestSplit` still gives quoted legs that cover it,
  if there are any.
- A split's group is chosen by the fee of its leg that costs least for its length, and the first
  such leg if several tie.
- Gaps merge into bands whatever their errors were. A band shows the error of its first stay.
- If printing the fee function's error or panic would itself panic, a gap's error gives its type.
- A gap's error matches whatever billing's error wraps when it's tested, since only the words are
  copied. A method of that error that panics counts as no match, and the rest are still searched.
- A band's price and a group's list of oddities aren't kept by JSON or gob. Asking a decoded band or
  group for them gives `ErrNoReport`.
- A failed quote is tried again at once, before the next stay, up to `Retries` more times. The first
  fee is the price, even a negative one, and earlier failures leave no trace. A gap has the error of
  its last try. A negative number of retries is a bad grid.
- One quote of the limit is kept for each stay, and retries use what's left, in the order that they
  come. Once that's gone, each later stay gets one try, and the probe still gives a report.
- A closed report's number of gaps that were short of retries is `ErrClosed`, as its other answers are.
- A context that's done before the probe has finished gives the context's error, even in place of
  `ErrOverflow`. But a bad grid is `ErrBadGrid` whatever the context says, since no probe begins.
- A grid is refused if it has no stay on it.
- The refusal of a grid that's too wide says "Start and End are too far apart for a time.Duration".
  Its stays aren't counted, so that message doesn't give the limit.
- Only the stays that would be quoted count toward a refusal, whatever the retries, and a grid with
  exactly as many as the limit is accepted. A negative limit is a bad grid.
- If negative fees make a saving too large for 64 bits, the probe fails with `ErrOverflow`.

### Comparing
- If two reports differ in several ways, the refusal names the first of: start, step, end, longest
  stay, shortest leg. The later ones often just follow from it.
- Two reports can be compared whatever their numbers of retries.
- Shortest legs have to match even where both are too long for any stay to be split.
- Two gaps are no change, whatever their errors. A band of changes shows the error of its first stay.
- Of two equal rises or cuts, the largest is the one on the shorter stay, and then the earlier one.
- A rise or a cut of more than 9,223,372,036,854,775,807 cents fails the comparison with `ErrOverflow`.
- Oddities are matched by kind and stay. A report that lacks one counts as saving nothing, and equal
  savings are unchanged even if the fees, the legs or the gaps differ.
- An oddity whose savings differ is unsure if a stay that bears on it is a gap in the report with the
  lower saving, and was quoted in the other. Its own stay bears on it. For leaving later, so does each
  later exit from the same entry. For reentering, so does each stay within it that's no shorter than
  the shortest leg.
- A verdict's entries are in order of the difference in saving, largest first. Then comes the shorter
  stay, then the earlier, then leaving later. Asking for the unchanged ones is an error.
- A closed report is refused first, and then reports that don't match, whatever the context says.
  A context that's done gives its error in place of `ErrOverflow`.
- Once a comparison or either of its reports is closed, its table and its entries give `ErrClosed`.
  Its counts, and its largest rise and cut, stay readable. Those are also all that JSON or gob keeps.
- Closing a report waits for a comparison of it that's under way.
- With `-compare`, garage prints just the comparison.
