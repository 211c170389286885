# Reviews

## 7 January 2027, at 4166765
No bug found. README.md called two things proved that aren't, and now says less (see the end).

### What was tried
All of it was done from Go, against the released library.
- 20,000 drawn pairs of garages of up to 12 steps, against a model written for this review. It checked
  the order of the quotes, each fee and gap's error, the bands and that no two could be merged, the
  splits, the oddities, the table of changes, the verdicts, and the order of the lists. The draws had
  many ties, negative and 64-bit fees, errors and panics, 0 to 3 retries, tight limits, settings that
  need rounding, clock changes, and starts from year 1 to 9999. All agreed.
- Fee functions that crash, end their goroutine, read another report, or probe again 200 deep.
- 2,000 probes at once, 100,000 open reports, and closing during reads and comparisons, which ran
  with Go's race detector and its strict cgo checks.
- Grids of 9 to 10 million stays: one step long, all at different fees, all failing, and three days by
  the minute. Cancels of the first three took 1.1 s at most.
- garage with bad, tiny and huge settings.

### For the owner to decide
Each follows the tickets or a rule in README.md or NOTES.md, but could hurt a user. Times are on an
hourly grid from 12:00. In 2 and 3 it ends at 16:00, `ShortestLeg` is 4 hours, the four fees are for
entering at 12:00 and leaving at 13:00 to 16:00, and every other stay costs 4.00.

1. **Retries can run out without a word.** This is the open question in NOTES.md. In the retry
   ticket's case 1, with one retry and `MostStays: 6`, there are 6 quotes and 12:00–15:00 is a gap,
   where the default limit gives 7 quotes and 7.00. Nothing says that a retry was skipped. One stay
   can also use up everyone's: with `Retries: math.MaxInt` and 12:00–13:00 always failing, those six
   stays took 10,000,000 quotes, and 12:00–15:00, which failed just once, was still a gap.
2. **A quote that fails in both reports can make an oddity look mended.** With old fees of 4.00, 9.00,
   a gap and 8.00, and new ones of 4.00, 9.00, a gap and 10.00, leaving later on 12:00–14:00 is
   `Mended`, and nothing is `Unsure`. If the stay that failed really costs 7.00, drivers still save
   2.00, and with that fee quoted the verdict is `Unchanged`. Retries don't help with a stay that
   always fails.
3. **A failed quote can make an oddity look unchanged.** With old fees of 4.00, 9.00, 8.00 and 8.00,
   and new ones of 4.00, 9.00, a gap and 8.00, that oddity is `Unchanged`, so it's in no list. If the
   stay that failed now costs 5.00, the saving has grown from 1.00 to 4.00.
4. **The default limit allows a probe of several minutes.** `garage -span 72h -step 1m` has 9,333,360
   stays and took 3 min 18 s, where a day by the minute took 8 s. That's the growth that README.md
   gives, but its table stops at 10 s. With `-shortest-leg 72h`, so that no stay can be split, it
   still took 38 s.
5. **A gap holds billing's own error value, with its faults.** If billing reuses one error and changes
   it, the gap for 12:00–13:00 prints the message for 13:00–14:00. If it returns a nil
   `*os.PathError` as its error, the gap prints safely, but `errors.Is(err, ErrNotProbed)` panics. If
   the fee function is another report's `Fee`, a gap can match both `ErrGap` and `ErrNotProbed`.

### What's called proved
- "A failed quote can't be why an oddity is new, larger, smaller or mended" holds only for a quote that
  failed in just one report, as 2 shows.
- The counts in `comparison.Verdicts` aren't proved, and Go reads that many entries from each list.
  With `Verdicts.count` changed to give at most 1, and 0 for unchanged, `stet prove` still passed,
  since the claims use that same function. A test in comparison.tests caught it.
