package parking_test

// Checks that the tests share.

import (
	"context"
	"errors"
	"fmt"
	"math"
	"reflect"
	"regexp"
	"slices"
	"strings"
	"testing"
	"time"

	"parking"
)

func wantEqual[T any](t *testing.T, got, want T) {
	t.Helper()
	if !reflect.DeepEqual(got, want) {
		t.Errorf("got %+v, want %+v", got, want)
	}
}

func wantError(t *testing.T, got, want error) {
	t.Helper()
	if !errors.Is(got, want) {
		t.Errorf("got the error %v, want %v", got, want)
	}
}

func price(fee parking.Cents, err error) string {
	if err != nil {
		return err.Error()
	}
	return fee.String()
}

func covers(band parking.Band, entry, exit time.Time) bool {
	return !entry.Before(band.FirstEntry) && !entry.After(band.LastEntry) &&
		!exit.Before(band.FirstExit) && !exit.After(band.LastExit) &&
		band.Shortest <= exit.Sub(entry) && exit.Sub(entry) <= band.Longest
}

func wantPrice(t *testing.T, report *parking.Report, entry, exit int, want string) {
	t.Helper()
	wantEqual(t, price(report.Fee(at(entry), at(exit))), want)
	for _, band := range table(t, report) {
		if covers(band, at(entry), at(exit)) {
			wantEqual(t, price(band.Fee()), want)
		}
	}
}

func wantSplit(t *testing.T, report *parking.Report, want ...parking.Stay) {
	t.Helper()
	got, err := report.CheapestSplit(want[0].Entry, want[len(want)-1].Exit)
	if err != nil || !slices.Equal(got, want) {
		t.Errorf("got %v, %v, want %v", got, err, want)
	}
}

// replay asks billing again about each of an oddity's stays.
func replay(t *testing.T, fee parking.FeeFunc, kind parking.Kind, oddity parking.Oddity) {
	t.Helper()
	for _, stay := range append([]parking.Stay{oddity.Stay}, oddity.Instead...) {
		if quoted, err := fee(stay.Entry, stay.Exit); quoted != stay.Fee || err != nil {
			t.Errorf("billing says %v, %v for %+v", quoted, err, stay)
		}
	}
	parkedUntil, saving := oddity.Stay.Entry, oddity.Stay.Fee
	for _, leg := range oddity.Instead {
		if !leg.Entry.Equal(parkedUntil) {
			t.Errorf("the legs don't join: %+v", oddity)
		}
		parkedUntil, saving = leg.Exit, saving-leg.Fee
	}
	endsRight := parkedUntil.Equal(oddity.Stay.Exit)
	if kind == parking.LeaveLater {
		endsRight = len(oddity.Instead) == 1 && parkedUntil.After(oddity.Stay.Exit)
	}
	if !endsRight || saving <= 0 || saving != oddity.Saving {
		t.Errorf("this doesn't show a saving by %v: %+v", kind, oddity)
	}
}

func wantChanges(t *testing.T, comparison *parking.Comparison, want ...string) {
	t.Helper()
	limits := func(b parking.Band) string {
		return fmt.Sprintf("in %d-%d, out %d-%d, for %v-%v", b.FirstEntry.Hour(), b.LastEntry.Hour(),
			b.FirstExit.Hour(), b.LastExit.Hour(), b.Shortest.Hours(), b.Longest.Hours())
	}
	var got []string
	for _, change := range changes(t, comparison) {
		wantEqual(t, limits(change.Old), limits(change.New))
		got = append(got, limits(change.New)+": "+price(change.Old.Fee())+" to "+price(change.New.Fee()))
	}
	wantEqual(t, got, want)
}

func saving(oddity *parking.Oddity) string {
	if oddity == nil {
		return "none"
	}
	return oddity.Saving.String()
}

func wantVerdicts(t *testing.T, c *parking.Comparison, unchanged int, want ...string) {
	t.Helper()
	var got []string
	for verdict := range parking.Unchanged {
		for _, change := range changedOddities(t, c, verdict) {
			got = append(got, fmt.Sprintf("%v: %v on %d-%d, %s to %s",
				verdict, change.Kind, change.Entry.Hour(), change.Exit.Hour(), saving(change.Old), saving(change.New)))
		}
	}
	wantEqual(t, got, want)
	wantEqual(t, c.Verdicts[parking.Unchanged], unchanged)
}

// wantRefusal checks that a grid is refused before any quote, and returns the message.
func wantRefusal(t *testing.T, grid parking.Grid) string {
	t.Helper()
	ctx, cancel := context.WithCancel(t.Context())
	defer cancel()
	report, err := parking.Probe(ctx, grid, func(_, _ time.Time) (parking.Cents, error) {
		t.Errorf("billing was asked about %+v", grid)
		cancel() // Or the test could take all the memory.
		return 0, ctx.Err()
	})
	if report != nil || err == nil {
		t.Fatalf("%+v gave a report", grid)
	}
	wantError(t, err, parking.ErrBadGrid)
	return err.Error()
}

// wantTooMany checks that a grid is refused for its size, by a message with just these numbers.
func wantTooMany(t *testing.T, grid parking.Grid, numbers ...string) {
	t.Helper()
	text := wantRefusal(t, grid)
	if !slices.Equal(regexp.MustCompile(`-?\d+`).FindAllString(text, -1), numbers) ||
		!strings.Contains(text, "a longer Step or a shorter LongestStay makes fewer") {
		t.Errorf("got %q, want the numbers %v and the advice", text, numbers)
	}
}

// wantExactLimit checks that a grid is accepted with a limit of its own count, and not with less.
func wantExactLimit(t *testing.T, grid parking.Grid, stays int) {
	t.Helper()
	for _, grid.MostStays = range []int{stays, stays + 1, math.MaxInt} {
		quotes := 0
		probe(t, grid, func(entry, exit time.Time) (parking.Cents, error) {
			quotes++
			return cappedHourly(entry, exit)
		})
		if quotes != stays {
			t.Errorf("%+v took %d quotes, want %d", grid, quotes, stays)
		}
	}
	if grid.MostStays = stays - 1; grid.MostStays > 0 {
		wantTooMany(t, grid, fmt.Sprint(stays), fmt.Sprint(stays-1))
	}
	for _, grid.MostStays = range []int{-1, math.MinInt} {
		wantRefusal(t, grid)
	}
}
