# Notes

## Rules that must always hold
1. The table shows what billing quoted for every stay on the grid, to the cent. A stay is a gap just
   when none of its tries gave a fee. A failed quote is never shown as a fee, and never helps to make
   anything look cheap.
2. Nothing is said about a stay that wasn't probed, such as one between grid points.
3. Every oddity is real: its stays were quoted at those fees, keep the car parked for the whole
   time, and cost less by just the saving that's shown.
4. No oddity of either kind on the grid is missed, and no split is cheaper than the one that's shown.
5. The worst comes first.
6. Billing that works when it's called directly works the same in a probe, and afterwards. Whatever it
   panics with or returns as an error, that try has failed.
7. A gap keeps the words that its last try's error had at that moment. It matches that error, but of
   the library's own errors it matches only `ErrGap`. It's safe to print, and to test against another
   error or for a type of error. README.md's limits have the only exceptions to this rule and rule 6.
8. A stay is asked about again only for a retry that the caller chose, and never once it has a fee.
   No try begins once the probe is cancelled.
9. Billing is never asked for more quotes than the limit, retries included, and for none if the grid is
   refused. A report's number of gaps that this left short of retries is exact.
10. A grid is refused for its size only if it really has more stays than the limit, or is wider than
    a `time.Duration` can hold (292 years). One that wide is refused however few stays it has.
11. A probe or a comparison gives either its whole result, or an error and no result. One that was
    stopped never passes for a finished one.
12. A report or a comparison, or any copy of it, gives its own answers or says that it's closed.
13. A comparison asks billing nothing, and changes neither report.
14. The old table, with the changes put in, is the new table to the cent.
15. Each oddity of either report has exactly one verdict.
16. A quote that failed in just one report never passes for a price cut, or makes an oddity look
    mended, new, larger or smaller.

## Other rules

### Grids
- A stay lasts at least one step, and a grid with no stay on it is refused. So is a negative
  `MostStays`.
- The grid ends at its last whole step, `LongestStay` is rounded down to whole steps, and
  `ShortestLeg` is rounded up.
- Steps are elapsed time, so where clocks change, the grid's local times shift with them.
- The refusal of a grid that's too wide says "Start and End are too far apart for a time.Duration".
  Its stays aren't counted, so that message doesn't give the limit.
- A bad grid is `ErrBadGrid` whatever the context says, since no probe begins.

### Prices and gaps
- A band is one range of entries, of exits and of lengths, so a rate that repeats daily is listed
  again for each day.
- Gaps merge into bands whatever their errors were. A band shows the error of its first stay, and so
  does a band of changes.
- If printing the fee function's error or panic would itself panic, a gap's error gives its type.
- A gap's error matches whatever billing's error wraps when it's tested, since only the words are
  copied. A method of that error that panics counts as no match, and the rest are still searched.

### Oddities
- Equal cost is no oddity, and one cent is. A stay can have one oddity of each kind.
- Leaving later means the cheapest later exit that was probed, and the soonest if several tie.
- Of equally cheap splits, one with the fewest legs is shown.
- `ShortestLeg` only limits reentering. A shorter stay is still priced, and can be undercut by a
  later exit.
- A stay that's a gap has no oddity, but `CheapestSplit` still gives quoted legs that cover it,
  if there are any.
- If several legs of a split cost least for their length, the first is its bargain. That leg needn't
  be the cause of the saving, so one rate can show up in several groups.
- Worse means more cents saved on one stay. Of two equal savings, the one on the shorter stay comes
  first, and then the earlier one.

### Comparing
- A closed report is refused first, and then reports that don't match, whatever the context says.
- If two reports differ in several ways, the refusal names the first of: start, step, end, longest
  stay, shortest leg. The later ones often just follow from it.
- Shortest legs have to match even where both are too long for any stay to be split.
- Two gaps are no change, whatever their errors.
- Of two equal rises or cuts, the largest is the one on the shorter stay, and then the earlier one.
- A report that lacks an oddity counts as saving nothing, and equal savings are unchanged even if the
  fees, the legs or the gaps differ.
- The stays that bear on an oddity, and so can make it unsure, always include its own. For leaving
  later, each later exit from the same entry bears on it too. For reentering, so does each stay within
  it that's no shorter than the shortest leg.
- In a verdict's list, ties in the difference in saving go to the shorter stay, then the earlier, then
  leaving later. Asking for the unchanged ones is an error.
- With `-compare`, garage prints just the comparison.

### Overflow, closing and encoding
- If negative fees make a saving, a rise or a cut more than 9,223,372,036,854,775,807 cents, the probe
  or the comparison fails with `ErrOverflow`. A context that's done gives its own error instead.
- Closing a report waits for a comparison of it that's under way.
- A comparison's counts, and its largest rise and cut, stay readable once it or either of its reports
  is closed. Those are also all that JSON or gob keeps of it.
- JSON and gob keep neither a band's price nor a group's list of oddities. Asking a decoded band, group
  or comparison for what wasn't kept gives `ErrNoReport`.
