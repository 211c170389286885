# Parking price oddity finder

This is a library for Go programs that explains a parking garage's prices. You give it the garage's fee
function and a grid of times, and it asks for the fee of each stay on the grid. That's called a probe.
The report has a compact price table and groups of oddities, worst first. An oddity is a stay where
leaving later, or leaving and reentering, costs less. A stay whose quote failed is shown as a gap, and
never as free parking. After a change of tariff, the library compares the new report with the old one.

The searching is written in Stet, a language whose compiler proves claims about the code. This page
shows how to run it, and then gives its [limits](#limits), [what's proved](#whats-proved) and
[what's only tested](#whats-only-tested).

## Try it
You need Stet, Go 1.24 or later, and a C compiler for cgo.

    stet release parking.stet --lib c -o go/lib
    cd go
    go run ./cmd/garage -shortest-leg 1h

The release proves and tests the library, so the first one takes about a minute on 4 cores. The last
command probes a day at a made-up garage, every 15 minutes. Here's some of what it prints:

    entry                      exit                       length         fee
    Jan 6 00:00 - Jan 6 03:30  Jan 6 03:00 - Jan 6 03:45  0h15 - 3h45    GAP (parking: the quote failed: the rate table is locked)
    Jan 6 00:00 - Jan 6 17:45  Jan 6 04:00 - Jan 6 21:45  3h15 - 4h00    16.00
    Jan 6 18:00 - Jan 6 23:30  Jan 6 18:30 - Jan 7 00:00  0h30 - 6h00    6.00

    Up to 14.00 saved by reentering, where the best value is a fee of 6.00 (stays affected: 289)
      Jan 6 17:00 - Jan 6 22:15 costs 24.00, but
        Jan 6 17:00 - Jan 6 18:00 costs 4.00
        Jan 6 18:00 - Jan 6 22:15 costs 6.00

A line of the table prices the stays on the grid whose entry, exit and length are all in its ranges.
Without `-shortest-leg`, the grace period hides the evening rate, since it makes nearly any stay free
to a driver who reenters every 15 minutes.

## Use it
Build the library as above. Then run this in your own module, with the path of this folder for DIR:

    go mod edit -require parking@v0.0.0 -replace parking=DIR/go

This program probes a garage that charges 3.00 an hour, or 5.00 for any stay that begins from 18:00.

```go
package main

import (
	"context"
	"fmt"
	"log"
	"time"

	"parking"
)

// Call your billing code here. An error or a panic is a failed quote, and makes a gap.
func fee(entry, exit time.Time) (parking.Cents, error) {
	if entry.Hour() >= 18 {
		return 500, nil
	}
	return 300 * parking.Cents(exit.Sub(entry)/time.Hour), nil
}

func main() {
	noon := time.Date(2027, 1, 6, 12, 0, 0, 0, time.UTC) // Use the garage's time zone.
	grid := parking.Grid{Start: noon, End: noon.Add(11 * time.Hour), Step: time.Hour}
	report, err := parking.Probe(context.Background(), grid, fee)
	if err != nil {
		log.Fatal(err)
	}
	defer report.Close()

	groups, err := report.Groups()
	if err != nil {
		log.Fatal(err)
	}
	for _, group := range groups {
		fmt.Println(group.Kind, "saves up to", group.Worst.Saving, "on", group.Count, "stays")
	}
}
```

Save it as main.go, and `go run .` prints:

    reentering saves up to 10.00 on 24 stays

| Call | What it gives |
|-|-|
| `report.Table()` | The price bands, gaps included |
| `report.Groups()` | The groups, each with its worst oddity and the stays that show it |
| `group.Oddities()` | All of a group's oddities, in the same form |
| `report.Fee(entry, exit)` | The quoted fee, or `ErrGap` or `ErrNotProbed` |
| `report.CheapestSplit(entry, exit)` | The legs of the cheapest way to cover a stay |
| `report.GapsShortOfRetries()` | How many gaps got fewer retries than you chose |

The fee function is called just as you'd call it: on the goroutine that called `Probe`, and locked to
a thread only if you locked it. Whatever it panics with, that quote has failed.

A gap's error is safe to print, and has the words that billing's error had when the quote failed.
`errors.Is` and `errors.As` find billing's error in it, and don't panic even if that error's methods
do. Of this library's errors it matches only `ErrGap`, even if billing returned another of them.

If the context is done at any stage, `Probe` frees its memory and gives the context's error and no
report. A later cancel doesn't affect a report that you already have.

Closing a report frees its memory, gaps included, and its calls then give `ErrClosed`. Bands and errors
that you've already read stay usable. A copy of a report or a comparison is the same one, so closing
either closes both, and closing again does nothing. Until then it's usable for as long as any copy is
held.

`go doc -all` in go/ has the details, and NOTES.md has the choices that the spec left open.

## Try a failed quote again
If billing fails now and then, each slip is a gap, which breaks up the table and makes verdicts
unsure. To turn retries on, add this to the example above, just before it calls `Probe`:

```go
	grid.Retries = 2 // Each stay gets up to three tries.
```

- After an error or a panic, the same stay is asked about again at once, with no pause. The first fee
  is its price, and earlier failures leave no trace.
- If no try gives a fee, the stay is a gap, with the error of its last try.
- The default is no retries, and a negative number is `ErrBadGrid`. No try begins after a cancel.

## See whether retries ran out
Retries count against the limit on quotes, `Grid.MostStays`, so they can run out. Before you blame
billing for a gap, add this to the end of the example's `main`:

```go
	short, err := report.GapsShortOfRetries()
	if err != nil {
		log.Fatal(err)
	}
	fmt.Println("gaps short of retries:", short)
```

It's the number of stays that are gaps, and got fewer retries than you chose because of the limit.
- If it's zero, every gap had all of its retries, and a higher limit would have made no more tries.
  It's always zero with no retries.
- If it isn't, raise `Grid.MostStays` and probe again, since another try might have priced those stays.
  A limit of the number of stays times `Retries + 1` is always enough. If some stays never get a fee,
  a lower `Retries` also leaves more for the others.

## Check a change of tariff
Probe the old tariff and the new one on the same grid, and compare the two reports. In go/, this does
that for the made-up garage, whose evening and commuter rates now begin earlier:

    go run ./cmd/garage -compare -shortest-leg 1h

Here's some of what it prints:

    Stays: 12 dearer, 330 cheaper, 4260 the same, 0 newly failed, 0 newly quoted, 54 failed in both
    Largest rise: 2.00 on Jan 6 17:00 - Jan 6 17:30, from 4.00 to 6.00
    Largest cut: 18.00 on Jan 6 17:00 - Jan 6 22:15, from 24.00 to 6.00
    entry                      exit                       length       old fee  new fee
    Jan 6 17:00 - Jan 6 17:45  Jan 6 17:30 - Jan 6 18:45  0h30 - 1h00  4.00     6.00
    Oddities that are new: 378
    The first is reentering on Jan 6 05:45 - Jan 6 11:00
    Old saving: none
    New saving: 9.00
    Oddities that are larger: 222
    Oddities that are mended: 314

To try a new rate in the example under "Use it", add this to the end of its `main`:

```go
	changed, err := parking.Probe(context.Background(), grid, func(entry, exit time.Time) (parking.Cents, error) {
		if entry.Hour() == 17 {
			return 500, nil
		}
		return fee(entry, exit)
	})
	if err != nil {
		log.Fatal(err)
	}
	defer changed.Close()

	comparison, err := parking.Compare(context.Background(), report, changed)
	if err != nil {
		log.Fatal(err)
	}
	defer comparison.Close()

	fmt.Println(comparison.Verdicts[parking.Mended], "mended and", comparison.Verdicts[parking.Unsure], "unsure")
	for oddity, err := range comparison.Oddities(parking.New) {
		if err != nil {
			log.Fatal(err)
		}
		fmt.Println("new:", oddity.Kind, "saves", oddity.New.Saving, "from", oddity.Entry.Hour(), "to", oddity.Exit.Hour())
	}
```

| Field or call | What it gives |
|-|-|
| `comparison.Stays` | How many stays are dearer, cheaper, the same, newly failed, newly quoted, and failed in both |
| `comparison.LargestRise`, `LargestCut` | The stay and both fees, or nil. Only a stay that was quoted in both can be either |
| `comparison.Table()` | The bands whose price changed, each with its old and its new fee or gap |
| `comparison.Verdicts[verdict]` | How many oddities are `New`, `Larger`, `Unsure`, `Smaller`, `Mended` or `Unchanged` |
| `comparison.Oddities(verdict)` | Each of those as both reports show it, largest difference first. `Unchanged` has no list |

- Oddities are matched by kind and stay, whatever their groups, and judged by their savings.
- `Unsure` means that a failed quote may be why the savings differ: the report with the lower saving
  has a gap that bears on the oddity, where the other has a fee. Mend billing, or
  turn retries on, and probe again.
- The reports need the same stays, and the same shortest leg in whole steps, or the error is
  `ErrMismatch` and says what differs. Their time zones, `MostStays` and `Retries` may differ, and a
  comparison's times are in the new report's zone.
- Keep both reports open while you read a comparison, or its calls give `ErrClosed`.
- `Compare` can be cancelled as a probe can.

## Limits
**Time and memory**

Memory grows with the number of stays, and time with that times the steps in the longest one, so
setting `Grid.LongestStay` makes a long grid cheaper. Times depend on the machine, and the default
limit allows a probe of minutes. These were measured with the made-up garage, whose billing never waits.

| Grid | Quotes | Time | Memory |
|-|-:|-:|-:|
| A week, every 15 minutes | 226,000 | 0.6 s | 40 MB |
| 30 days, every 15 minutes, with stays of up to 48 hours | 535,000 | 0.7 s | 90 MB |
| A day, every minute | 1,040,000 | 3 s | 150 MB |
| A week, every 5 minutes | 2,030,000 | 10 s | 280 MB |
| Three days, every minute | 9,330,000 | 137 s | 1.4 GB |

- A grid with more than 10,000,000 stays is refused with `ErrBadGrid`, before any quote, and the message
  says how many it has. `Grid.MostStays`, or garage's `-most-stays`, sets a lower or a higher limit.
- Billing is never asked for more quotes than that limit. One quote is kept for each stay, and retries
  use the rest in the order that they come. Once those are gone, each later stay gets just one try.
- A cancel waits for any quote that's under way. After that it usually takes milliseconds, and up to
  about a second near the default limit. Most of that is freeing memory, so a grid far above the limit
  can take longer.
- `Compare` has taken under a third of the two probes' time, on grids of up to 10,000,000 stays, with
  or without gaps.
- A report's or a comparison's `Table` merges its bands when you call it, and can't be cancelled. That
  takes up to a second for each million bands.

**What a report can miss**
- `LongestStay` hides later exits. If one, two and three hours cost 4.00, 8.00 and 7.00, a
  `LongestStay` of two hours gives no groups, though staying for the third hour saves 1.00.
- No groups can also mean that every quote failed, so look at the table too.
- Splits, savings and verdicts go by the fees that were quoted, so a gap can hide a cheaper way to
  park. If a quote fails in both reports, an oddity can look mended or new when it isn't. If it fails
  in even one, an oddity can look unchanged when it isn't.
- Reentering and leaving later are two separate kinds. A stay that gets cheaper only by doing both
  isn't listed.
- A driver may come straight back in, and pays for each leg as a stay of its own. If your garage has a
  no-return rule, the report doesn't know.
- A negative fee is a fee. It's shown as quoted, and oddities may use it. If your billing code returns
  -1 for "no price", have the fee function return an error instead.

**The table**
- A band's ranges also span the times between grid points, where it says nothing about the price.
  `report.Fee` refuses those times.
- A band has just one fee, so a tariff that charges by the quarter hour has a large table. At 1.00 for
  each quarter hour from 08:00 to 18:00, and 0.25 for any other, a day that's probed every 15 minutes
  has 2,336 bands for its 4,656 stays.
- Merging is greedy, so the table needn't be the smallest possible.
- A table that's saved as JSON has no prices, and no mark for a gap. Save what each band's `Fee`
  returns as well.

**Billing's errors**
- A gap keeps its words, however slow its error is to print. A probe calls `Error` once for each gap,
  so a slow one slows a probe in which many quotes fail.
- No limit cuts short the search of an error whose own methods never end. If its `Is`, `As` or `Unwrap`
  recurses for ever, or unwrapping it gives new errors without end, `errors.Is` and `errors.As` can't
  finish on its gap, just as they couldn't on the error itself.
- An error or a panic that overflows the stack when it's printed, such as a map that holds itself, ends
  the process, since Go treats that as fatal.

## What's proved
The proofs are of the Stet library, for any grid and any answers from billing. Those about probing are
of `probe`, in probe.stet, which asks billing about each stay by a loop in Stet. Go doesn't call `probe`.
It takes the same steps by a short loop of its own, in go/billing.go, and that loop is only tested.

The claims behind the sentences below are in probe.stet, report.stet and comparison.stet.

**Probing**
- The report has a price for just the stays that the chosen grid has, by their exact times. It has
  none for a stay that's between grid points, outside the grid or too long.
- Billing is asked about each of those stays, in order of entry and then of exit, and about no other.
  Nothing is asked once the probe has been told to stop.
- A stay is asked about again only straight after its own failure, so never once it has a fee. It
  gets no more retries than were chosen, so with none it's asked about once.
- A stay that's a gap has had all of its retries, unless the probe used up its limit on quotes,
  `MostStays`. The report's count of the gaps that got fewer retries than were chosen is exact.
- Billing is never asked for more quotes than the limit, retries included, and for none if the grid has
  more stays than that. Only such a grid is refused for having too many, and the refusal has its true
  count if that fits in 64 bits.
- Each fee is what billing answered for that stay. A stay is a gap just when none of its tries gave a
  fee.
- Bad settings are refused.
- A probe that's told to stop, in its quotes or in its search, says so and gives no report.
- Any other probe gives a report, except that negative fees can make it fail with an overflow.

**The table**
- Each probed stay is in exactly one band, which has its fee or its gap.
- No band is empty, and none covers an unprobed stay whose times are whole steps from the start.
- A band's limits are times on the grid, and its lengths are whole steps.

**Splits**
- A split's legs join up from the stay's entry to its exit, and were all quoted at the fees shown.
  If there are several, none is shorter than the chosen shortest leg.
- No other such split costs less, and the answer is a gap only if there's none.

**Oddities**
- An oddity's stays were all quoted at the fees shown, so none is a gap, and it saves just the amount
  shown, which is at least a cent.
- Leaving later is shown by one stay with the same entry and a later exit. Reentering is shown by a
  split of two or more legs, as above.
- Each quoted stay that has a cheaper later exit on the grid, or a cheaper split, is listed once for
  that kind, with the largest such saving.
- A group's oddities all have its `Kind` and its `Bargain`. An oddity's bargain is the fee of its later
  exit, or of its leg that costs least for its length. No two groups have the same kind and bargain.
- Groups are in order of their worst saving, largest first, and so are the oddities in each group.

**Comparing**
- Two reports are refused as a mismatch just when their stays differ, or their shortest legs in whole
  steps. The setting that the refusal names does differ.
- A comparison that's told to stop says so, and gives no result. Otherwise matching reports give a
  result, or an overflow just when a rise or a cut doesn't fit in 64 bits.
- Each of the six counts of stays is right. The largest rise and cut were quoted in both reports at
  the fees shown, so neither is a gap. No other is larger, and one is left out only if there's none.
- Each stay whose price differs is in exactly one band of changes, which has both of its prices, and
  no other stay on the grid's points is in any. So the old table, with those put in, is the new one.
- Each oddity of either report has exactly one verdict, by the rules above and in NOTES.md. Unless
  it's unchanged, it's once in that verdict's list, and the lists have nothing else. The counts in
  `comparison.Verdicts` are only tested, and so is that `comparison.Oddities` reads a list to its end.
- A quote that failed in just one report can't be why an oddity is new, larger, smaller or mended. The
  stays that show the higher saving were all quoted in the other report too, and at least one at a
  different fee.
- A listed oddity is shown as each report has it, with its true saving and stays that show it, or as
  missing from a report that lacks it. The largest difference in saving comes first.

**Panics**
- No call panics, unless it asks for an oddity that isn't in the report, which gives Go an error, or
  takes a probe's steps out of order, which Go doesn't do.
- The same goes for a comparison that's read with the reports it came from, except that its counts
  aren't proved to fit in 64 bits. They're checked as they grow, and it would take 2^62 stays to
  overflow one.

## Where the proofs stop
- They end at the library's exports. None of the Go code is proved, and it's Go that converts times
  to seconds, turns an error or a panic of the fee function into a failed quote, and notices a cancel.
- The proofs are about calls that finish. That a call ends, or has enough memory, isn't proved.
- "Billing is asked" means a call of `call_billing` in probe.stet, whose one line calls the fee
  function. That it passes the times and the answer on, and that nothing goes round it, is only tested.
  So is a fee function that calls this library itself. In the same way, a search is "told to stop"
  by the one line of `check_for_stop` in stops.stet.
- Stet's standard library is taken to work as it says.

## What's only tested
Tests check each of these, and no proof does.
- Go's own loop asks billing just as `probe` does.
- The rest of the Go code works as this page says. That includes time zones and clock changes, how the
  fee function is called, the error that a gap shows, the words of a refusal, cancellation, copying,
  closing and use from several goroutines, and that closing frees the gaps.
- Ties are broken as NOTES.md says. That includes leaving a stay whole when a split of it would cost
  the same.
- When the limit leaves too few retries for all of the stays, the earliest stays get them.
- The bands are in order, and no two could be merged into one.
- The table of changes is merged and ordered as a price table is, and a comparison shows an oddity with
  the very legs that its group shows.
- Each stage of a search or a comparison looks for a cancel often enough, and ends soon after one.
  Comparing takes no longer than the two probes did.
- The steps under "Try it", "Use it", "Try a failed quote again", "See whether retries ran out" and
  "Check a change of tariff" work in a clean copy. test/readme.sh reads them from this page.

Whole reports and comparisons are also checked against slow, plain models (model.tests and
comparison.tests), on drawn garages of up to 30 steps with various starts, steps, longest stays and
shortest legs. These commands run every check:

    stet prove --thorough
    stet test --thorough --scripts
    sh slow/cancels.sh
    sh slow/compares.sh
    sh slow/first_build.sh
