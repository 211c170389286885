package parking_test

import (
	"fmt"
	"slices"
	"strings"
	"testing"
	"time"

	"parking"
)

func TestBillingSeesLocalTimes(t *testing.T) {
	grid := hours(13, 17) // That's from 8:00 to 12:00 in New York.
	grid.Start = grid.Start.In(newYork(t))
	report := probe(t, grid, func(entry, exit time.Time) (parking.Cents, error) {
		return parking.Cents(entry.Hour()*100 + exit.Hour()), nil
	})
	if fee, err := report.Fee(at(14), at(16).In(newYork(t))); fee != 911 || err != nil {
		t.Error(fee, err)
	}
}

// answersOf probes two garages and compares them. It returns what each call then gives, with all
// times as they'd be on a clock in the grid's zone.
func answersOf(t *testing.T, grid parking.Grid, older, newer parking.FeeFunc) (all []string) {
	was, now := probe(t, grid, older), probe(t, grid, newer)
	note := func(answer ...any) {
		all = append(all, strings.ReplaceAll(fmt.Sprint(answer...), grid.Start.Format("-0700 MST"), "local"))
	}
	noteBand := func(b parking.Band) {
		note(b.FirstEntry, b.LastEntry, b.FirstExit, b.LastExit, b.Shortest, b.Longest, price(b.Fee()))
	}

	for entry := grid.Start; entry.Before(grid.End); entry = entry.Add(grid.Step) {
		for exit := entry.Add(grid.Step); !exit.After(grid.End); exit = exit.Add(grid.Step) {
			note(now.Fee(entry, exit))
			note(now.CheapestSplit(entry, exit))
		}
	}
	for _, band := range table(t, now) {
		noteBand(band)
	}
	for _, group := range groups(t, now) {
		note(group.Kind, group.Bargain, group.Count, group.Worst)
		for oddity, err := range group.Oddities() {
			note(oddity, err)
		}
	}

	c := compareReports(t, was, now)
	note(c.Stays, c.LargestRise, c.LargestCut, c.Verdicts)
	for _, change := range changes(t, c) {
		noteBand(change.Old)
		noteBand(change.New)
	}
	for verdict := range parking.Unchanged {
		for _, change := range changedOddities(t, c, verdict) {
			note(change.Kind, change.Entry, change.Exit, change.Old, change.New)
		}
	}
	return all
}

// The other tests are in UTC, so this carries what they check to other zones.
func TestEveryAnswerIsTheSameOnALocalClock(t *testing.T) {
	for _, zone := range []*time.Location{newYork(t), time.FixedZone("garage", 5*3600+1800)} {
		midnight := time.Date(2027, 1, 6, 0, 0, 0, 0, zone)
		local := parking.Grid{Start: midnight, End: midnight.Add(10 * time.Hour), Step: time.Hour}
		for seed := range uint64(20) {
			older, newer := randomGarage(seed), randomGarage(seed+7)
			wantEqual(t, answersOf(t, local, older, newer), answersOf(t, hours(0, 10), older, newer))
		}
	}
}

func TestStepsAreElapsedTimeWhenClocksChange(t *testing.T) {
	for start, want := range map[time.Time][]string{
		time.Date(2027, 3, 14, 0, 0, 0, 0, newYork(t)): {"01:00 EST", "03:00 EDT", "04:00 EDT"},
		time.Date(2027, 11, 7, 0, 0, 0, 0, newYork(t)): {"01:00 EDT", "01:00 EST", "02:00 EST"},
	} {
		grid := parking.Grid{Start: start, End: start.Add(3 * time.Hour).UTC(), Step: time.Hour}
		var asked, shown []string
		report := probe(t, grid, func(entry, exit time.Time) (parking.Cents, error) {
			if entry.Equal(start) {
				asked = append(asked, exit.Format("15:04 MST"))
			}
			return hourly(entry, exit)
		})
		for _, band := range table(t, report) {
			shown = append(shown, band.FirstExit.Format("15:04 MST"))
		}
		if !slices.Equal(asked, want) || !slices.Equal(shown, want) {
			t.Errorf("asked about %v and showed %v, want %v", asked, shown, want)
		}
	}
}
