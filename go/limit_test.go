package parking_test

import (
	"fmt"
	"math"
	"testing"
	"time"

	"parking"
)

func TestADayByTheSecondIsRefused(t *testing.T) {
	wantTooMany(t, fromMidnight(24*time.Hour, time.Second), "3732523200", "10000000")
}

func TestTheLimitCountsJustTheStaysThatAreQuoted(t *testing.T) {
	wantExactLimit(t, hours(0, 4), 10)

	grid := fromMidnight(270*time.Minute, time.Hour)
	grid.LongestStay = 150 * time.Minute
	wantExactLimit(t, grid, 7)
}

func TestEverySmallGridHasAnExactLimit(t *testing.T) {
	for span := time.Hour; span < 9*time.Hour; span += 20 * time.Minute {
		for longest := time.Hour; longest < 10*time.Hour; longest += 20 * time.Minute {
			stays := 0
			eachStay(int(span.Hours()), func(entry, exit time.Time) {
				if exit.Sub(entry) <= longest {
					stays++
				}
			})
			grid := fromMidnight(span, time.Hour)
			grid.LongestStay, grid.ShortestLeg = longest, 2*time.Hour
			wantExactLimit(t, grid, stays)
		}
	}
}

func TestTheWidestGridsAreRefusedAtOnce(t *testing.T) {
	began := time.Now()
	grid := parking.Grid{Start: at(0), End: at(0).AddDate(290, 0, 0), Step: time.Second, MostStays: math.MaxInt}
	wantTooMany(t, grid, "9223372036854775807")

	// These two are on either side of the largest count that fits in 64 bits.
	wantTooMany(t, fromMidnight((1<<32-1)*time.Second, time.Second), "9223372034707292160", "10000000")
	wantTooMany(t, fromMidnight((1<<32)*time.Second, time.Second), "10000000")

	grid.LongestStay, grid.MostStays = time.Second, 0
	wantTooMany(t, grid, fmt.Sprint(grid.End.Unix()-at(0).Unix()), "10000000")
	if took := time.Since(began); took > time.Second {
		t.Error("the refusals took", took)
	}
}

func TestAGridOver292YearsIsRefusedHoweverFewStaysItHas(t *testing.T) {
	grid := parking.Grid{Start: at(0), End: at(0).AddDate(290, 0, 0), Step: 876_000 * time.Hour}
	wantExactLimit(t, grid, 3)

	grid.End = at(0).AddDate(300, 0, 0)
	want := "parking: bad grid: Start and End are too far apart for a time.Duration"
	if text := wantRefusal(t, grid); text != want {
		t.Errorf("got %q, want %q", text, want)
	}
}
