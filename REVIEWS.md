# Reviews

## 7 January 2027, at 4166765
No bug found. README.md called two things proved that aren't, and now says less (see the end).

### What was tried
All of it was done from Go, against the released library.
- 20,000 drawn pairs of garages of up to 12 steps, against a model written for this review. It checked
  the order of the quotes, each fee and gap's error, the bands and that no two could be merged, the
  splits, the oddities, the table of changes, the verdicts, and the order of the lists. The draws had
  many ties, negative and 64-bit fees, errors and panics, 0 to 3 retries, tight limits, settings that
  need rounding, clock changes, and starts from year 1 to 9999. All agreed.
- Fee functions that crash, end their goroutine, read another report, or probe again 200 deep.
- 2,000 probes at once, 100,000 open reports, and closing during reads and comparisons, which ran
  with Go's race detector and its strict cgo checks.
- Grids of 9 to 10 million stays: one step long, all at different fees, all failing, and three days by
  the minute. Cancels of the first three took 1.1 s at most.
- garage with bad, tiny and huge settings.

### For the owner to decide
Each follows the tickets or a rule in README.md or NOTES.md, but could hurt a user. Times are on an
hourly grid from 12:00. In 2 and 3 it ends at 16:00, `ShortestLeg` is 4 hours, the four fees are for
entering at 12:00 and leaving at 13:00 to 16:00, and every other stay costs 4.00.

1. **Retries can run out without a word.** This is the open question in NOTES.md. In the retry
   ticket's case 1, with one retry and `MostStays: 6`, there are 6 quotes and 12:00–15:00 is a gap,
   where the default limit gives 7 quotes and 7.00. Nothing says that a retry was skipped. One stay
   can also use up everyone's: with `Retries: math.MaxInt` and 12:00–13:00 always failing, those six
   stays took 10,000,000 quotes, and 12:00–15:00, which failed just once, was still a gap.
2. **A quote that fails in both reports can make an oddity look mended.** With old fees of 4.00, 9.00,
   a gap and 8.00, and new ones of 4.00, 9.00, a gap and 10.00, leaving later on 12:00–14:00 is
   `Mended`, and nothing is `Unsure`. If the stay that failed really costs 7.00, drivers still save
   2.00, and with that fee quoted the verdict is `Unchanged`. Retries don't help with a stay that
   always fails.
3. **A failed quote can make an oddity look unchanged.** With old fees of 4.00, 9.00, 8.00 and 8.00,
   and new ones of 4.00, 9.00, a gap and 8.00, that oddity is `Unchanged`, so it's in no list. If the
   stay that failed now costs 5.00, the saving has grown from 1.00 to 4.00.
4. **The default limit allows a probe of several minutes.** `garage -span 72h -step 1m` has 9,333,360
   stays and took 3 min 18 s, where a day by the minute took 8 s. That's the growth that README.md
   gives, but its table stops at 10 s. With `-shortest-leg 72h`, so that no stay can be split, it
   still took 38 s.
5. **A gap holds billing's own error value, with its faults.** If billing reuses one error and changes
   it, the gap for 12:00–13:00 prints the message for 13:00–14:00. If it returns a nil
   `*os.PathError` as its error, the gap prints safely, but `errors.Is(err, ErrNotProbed)` panics. If
   the fee function is another report's `Fee`, a gap can match both `ErrGap` and `ErrNotProbed`.

### What's called proved
- "A failed quote can't be why an oddity is new, larger, smaller or mended" holds only for a quote that
  failed in just one report, as 2 shows.
- The counts in `comparison.Verdicts` aren't proved, and Go reads that many entries from each list.
  With `Verdicts.count` changed to give at most 1, and 0 for unchanged, `stet prove` still passed,
  since the claims use that same function. A test in comparison.tests caught it.

## 7 January 2027, a second review, at 5ba62d3
One bug found. This review looked where the one above didn't, and that one's five points still stand.

Unless it says otherwise, a case uses an hourly grid from 12:00 to 15:00 on 6 January 2027, UTC.

### Bug: a fee function that uses `iter.Pull` kills the caller's process
**Input.** Billing that replays six recorded fees, with Go 1.26.8:

```go
next, stop := iter.Pull(slices.Values([]parking.Cents{400, 900, 700, 400, 900, 400}))
defer stop()
report, err := parking.Probe(context.Background(), grid, func(_, _ time.Time) (parking.Cents, error) {
	fee, _ := next()
	return fee, nil
})
```

**The right answer** is a report of 3 bands and 2 groups, as any other function with those fees gets.
SPEC.md says that the billing code stays in place, and this is ordinary Go. The only fatal fee function
that README.md and NOTES.md allow for is one whose error or panic overflows the stack when printed.

**What it did.** The process ended with exit code 2, in 20 runs of 20. There was no report, gap or
error, and the caller's `recover` didn't catch it:

    fatal error: coro: OS thread locking must match locking at coroutine creation

- It's the same for billing that only takes a request number from such an iterator, and that gives
  its fee when it's called directly.
- If billing makes its iterator on first use, and that's in a probe, the probe succeeds. The process
  then dies at the next ordinary call of billing, outside the library.
- An iterator that's made and stopped within one quote is fine, and so is calling `next` from another
  goroutine, or using `iter.Pull2` on `group.Oddities()`.

### What was tried
All of it was done from Go, and except for the folder's name, against the released library.
- The answers on a large grid, where the last review's model stopped at 12 steps. Two reports of
  9,899,955 stays, with 7.3 million oddities each and many ties, were checked against a new model: each
  band's stays, each saving and its legs, each verdict, and the order of the lists. So were two of
  119,220 stays of up to 40 steps. All agreed. The first pair ran under Go's CPU profiler, and the
  second under its tracer, with the collector running all the time.
- Six everyday tariffs, for a day, and for a week with a clock change, to see the size of their tables.
- Refusing each allocation of 1 KB or more in turn, through two probes, a comparison and their tables.
  Each of the 1,192 gave an error, and a run after them gave the same answers as before.
- 300 rounds of probing, comparing, closing, cancelling and ending the goroutine. Memory levelled off
  at 40 MB.
- Building garage as static, position-independent, stripped, unoptimized and hardened, with `-asan`,
  `-cover` and `checkptr`, and in a folder whose name has spaces and an accent. All printed the same
  comparison.
- The limits that README.md and NOTES.md name, which gave 2, 3, 5 and 6 below.

### For the owner to decide
1. **A copy of a `Comparison` can give wrong entries, with no error.** Compare fees of 4.00, 8.00 and
   12.00 for one to three hours with 4.00, 9.00 and 7.00. Keep `kept := *comparison`, close the
   original, and compare the old report with 4.00, 8.00 and 13.00 fifty times, leaving those open.
   `kept.Oddities(New)` began with leaving later on 12:00–14:00. Now it begins with reentering on
   12:00–15:00, which neither of its reports has, and not with `ErrClosed`. That happened in 20 runs of
   20, and in some where the original was just collected. It isn't counted as a bug, since `go vet`
   warns of the copy, but no page says not to make one.
2. **An oddity can be `Mended` while drivers still save on that stay.** Each hour costs 4.00,
   12:00–15:00 costs 12.00, 13:00–15:00 costs 1.00, and 12:00–14:00 is cut from 9.00 to 8.00.
   Reentering on 12:00–14:00 is `Mended`, and the new report has no oddity on that stay. Yet to reenter
   at 13:00 and stay until 15:00 costs 5.00. README.md says that doing both isn't listed.
3. **No groups doesn't mean no oddities.** With fees of 4.00, 8.00 and 7.00 for one to three hours and
   a `LongestStay` of two hours, there are no groups, though leaving later on 12:00–14:00 saves 1.00.
   README.md advises that setting for speed, and doesn't say there that it hides later exits. If every
   quote fails, there are also no groups and no error, so the example under "Use it" would print
   nothing, as it does for a sound tariff.
4. **An everyday tariff's table isn't compact.** Take 4.00 an hour from 08:00 to 18:00 and 1.00
   otherwise, probed every 15 minutes in New York from 10 March 2027. Charged by the quarter hour, a
   day has 2,336 bands for 4,656 stays, and a week has 109,308 for 223,446. Charged for each hour
   that's begun, they have 164 and 6,957. A band has just one fee, so this follows from the spec.
5. **A table that's saved as JSON has no prices.** `json.Marshal` of `report.Table()` succeeds, and
   writes just each band's limits, with no fee and no mark for a gap. NOTES.md and `go doc` say so,
   but README.md doesn't.
6. **A fee of -1 for "no price" makes the worst oddity.** At 4.00 an hour, with -1 for 13:00–15:00, the
   first group says that reentering saves 8.01 on 12:00–15:00. README.md warns of it, and the report
   doesn't.
7. **Billing that waits for another goroutine is some 35 times slower in a probe.** With a channel to
   one worker, 226,128 quotes took 0.15 s when called directly. A probe of that many took 5.5 s with
   the worker, and 0.4 s without. README.md's times are for billing that never waits.
8. **Closing a report doesn't free its gaps' errors.** For a day by the minute with every quote failing,
   206 MB stayed in use after `Close`, until the report itself was dropped.
