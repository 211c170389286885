package parking_test

// The tests' clock, and the grids on it.

import (
	"flag"
	"fmt"
	"testing"
	"time"
	_ "time/tzdata"

	"parking"
)

// at returns an hour of 6 January 2027, in UTC. Other zones are tested in zones_test.go.
func at(hour int) time.Time { return time.Date(2027, 1, 6, hour, 0, 0, 0, time.UTC) }

func hours(first, last int) parking.Grid {
	return parking.Grid{Start: at(first), End: at(last), Step: time.Hour}
}

func fromMidnight(span, step time.Duration) parking.Grid {
	return parking.Grid{Start: at(0), End: at(0).Add(span), Step: step}
}

func newYork(t *testing.T) *time.Location {
	t.Helper()
	zone, err := time.LoadLocation("America/New_York")
	if err != nil {
		t.Fatal(err)
	}
	return zone
}

// inNewYork has the same stays and shortest leg as hours(12, 15), though few of its settings.
func inNewYork(t *testing.T) parking.Grid {
	return parking.Grid{
		Start: at(12).In(newYork(t)), End: at(15).Add(30 * time.Minute), Step: time.Hour,
		LongestStay: 5 * time.Hour, ShortestLeg: 20 * time.Minute, MostStays: 6,
	}
}

// withRetries has six stays.
func withRetries(retries int) parking.Grid {
	grid := hours(12, 15)
	grid.Retries = retries
	return grid
}

func eachStay(lastHour int, visit func(entry, exit time.Time)) {
	for entry := range lastHour {
		for exit := entry + 1; exit <= lastHour; exit++ {
			visit(at(entry), at(exit))
		}
	}
}

func stay(entry, exit int, fee parking.Cents) parking.Stay {
	return parking.Stay{Entry: at(entry), Exit: at(exit), Fee: fee}
}

var searchSize = flag.Int("stays", 30_000, "the size of the grids that are timed or canceled")

// eachShape runs a test on grids of about -stays stays. Their longest stays differ, so each spends its
// time in different stages. The scripts in slow/ run these tests on the largest.
func eachShape(t *testing.T, test func(*testing.T, parking.Grid)) {
	for _, longest := range []int{1, 10, 100} {
		t.Run(fmt.Sprint("stays of up to ", longest, " steps"), func(t *testing.T) {
			grid := fromMidnight(time.Duration(*searchSize/longest)*time.Minute, time.Minute)
			grid.LongestStay = time.Duration(longest) * time.Minute
			test(t, grid)
		})
	}
}
