# Parking price oddity finder

A library for Go programs. Give it a garage's fee function and a time grid. It asks for the fee of
each stay on the grid, and returns a compact price table and groups of oddities, worst first. An
oddity is a stay where leaving later, or leaving and reentering, costs less.

## Try it
You need Stet, Go 1.24 or later, and a C compiler for cgo.

    stet release parking.stet --lib c -o go/lib
    cd go
    go run ./cmd/garage -shortest-leg 1h

That probes a day at a made-up garage, every 15 minutes. Here's some of what it prints:

    entry                      exit                       length         fee
    Jan 6 00:00 - Jan 6 03:30  Jan 6 03:00 - Jan 6 03:45  0h15 - 3h45    GAP (parking: the quote failed: the rate table is locked)
    Jan 6 00:00 - Jan 6 17:45  Jan 6 04:00 - Jan 6 21:45  3h15 - 4h00    16.00
    Jan 6 18:00 - Jan 6 23:30  Jan 6 18:30 - Jan 7 00:00  0h30 - 6h00    6.00

    Up to 14.00 saved by reentering, thanks to a fee of 6.00 (stays affected: 289)
      Jan 6 17:00 - Jan 6 22:15 costs 24.00, but
        Jan 6 17:00 - Jan 6 18:00 costs 4.00
        Jan 6 18:00 - Jan 6 22:15 costs 6.00

A line of the table prices the stays on the grid whose entry, exit and length are all in its ranges.
Without `-shortest-leg`, the grace period hides the evening rate, since it makes nearly any stay free
to a driver who reenters every 15 minutes.

## Use it
Build the library as above. Then, in your own module, with DIR for this folder:

    go mod edit -require parking@v0.0.0 -replace parking=DIR/go

```go
package main

import (
	"context"
	"fmt"
	"log"
	"time"

	"parking"
)

// Call your billing code here. An error or a panic makes that stay a gap.
func fee(entry, exit time.Time) (parking.Cents, error) {
	if entry.Hour() >= 18 {
		return 500, nil
	}
	return 300 * parking.Cents(exit.Sub(entry)/time.Hour), nil
}

func main() {
	noon := time.Date(2027, 1, 6, 12, 0, 0, 0, time.UTC) // Use the garage's time zone.
	grid := parking.Grid{Start: noon, End: noon.Add(11 * time.Hour), Step: time.Hour}
	report, err := parking.Probe(context.Background(), grid, fee)
	if err != nil {
		log.Fatal(err)
	}
	defer report.Close()

	groups, err := report.Groups()
	if err != nil {
		log.Fatal(err)
	}
	for _, group := range groups {
		fmt.Println(group.Kind, "saves up to", group.Worst.Saving, "on", group.Count, "stays")
	}
}
```

| Call | What it gives |
|-|-|
| `report.Table()` | The price bands, gaps included |
| `report.Groups()` | The groups, each with its worst oddity and the stays that show it |
| `group.Oddities()` | All of a group's oddities, in the same form |
| `report.Fee(entry, exit)` | The quoted fee, or `ErrGap` or `ErrNotProbed` |
| `report.CheapestSplit(entry, exit)` | The legs of the cheapest way to cover a stay |

`go doc -all` in go/ has the details, and NOTES.md has the choices that the spec left open.

Memory grows with the number of stays, and time with that times the steps in the longest one, so set
`Grid.LongestStay` on a long grid. With the made-up garage:

| Grid | Quotes | Time | Memory |
|-|-:|-:|-:|
| A week, every 15 minutes | 226,000 | 0.6 s | 40 MB |
| 30 days, every 15 minutes, with stays of up to 48 hours | 535,000 | 0.7 s | 90 MB |
| A day, every minute | 1,040,000 | 3 s | 150 MB |
| A week, every 5 minutes | 2,030,000 | 10 s | 280 MB |

## What's proved
These hold for any grid and any quotes, whenever the library returns an answer:
- Each stay on the grid is in exactly one band, which has the fee that was recorded for it, or its gap.
- Looking up a stay gives a price only for the exact times of one that was probed.
- A split's legs join up, were all quoted at the fees shown, and cost no more than any other split
  on the grid whose legs are long enough.
- An oddity's stays were all quoted at the fees shown, so none is a gap. They keep the car parked
  from the stay's entry until its exit or later, and save just the amount shown.
- Each quoted stay that has a cheaper later exit on the grid, or a cheaper split, is in a group, with
  the largest such saving. Groups, and the oddities in each, are in order of saving.

## What's only tested
- That the fee function is asked once about each stay, by the right times, and that its answer or
  failure is what's recorded.
- That the grid and the shortest leg are the ones that the caller chose.
- That the table is compact. Merging is greedy, so it needn't be the smallest possible.
- Which group an oddity is put in, that it's there only once, and how ties are broken.
- All of the Go code, including time zones, cancellation and use from several goroutines.

That the library never panics isn't proved. If it did, Go would get an error.
