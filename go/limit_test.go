package parking_test

import (
	"context"
	"fmt"
	"math"
	"regexp"
	"slices"
	"strings"
	"testing"
	"time"

	"parking"
)

// wantRefusal checks that a grid is refused before any quote, and returns the message.
func wantRefusal(t *testing.T, grid parking.Grid) string {
	t.Helper()
	ctx, cancel := context.WithCancel(t.Context())
	defer cancel()
	report, err := parking.Probe(ctx, grid, func(_, _ time.Time) (parking.Cents, error) {
		t.Errorf("billing was asked about %+v", grid)
		cancel() // Or the test could take all the memory.
		return 0, ctx.Err()
	})
	if report != nil || err == nil {
		t.Fatalf("%+v gave a report", grid)
	}
	wantError(t, err, parking.ErrBadGrid)
	return err.Error()
}

// wantTooMany checks that a grid is refused for its size, by a message with just these numbers.
func wantTooMany(t *testing.T, grid parking.Grid, numbers ...string) {
	t.Helper()
	text := wantRefusal(t, grid)
	if !slices.Equal(regexp.MustCompile(`-?\d+`).FindAllString(text, -1), numbers) ||
		!strings.Contains(text, "a longer Step or a shorter LongestStay makes fewer") {
		t.Errorf("got %q, want the numbers %v and the advice", text, numbers)
	}
}

func TestADayByTheSecondIsRefused(t *testing.T) {
	wantTooMany(t, fromMidnight(24*time.Hour, time.Second), "3732523200", "10000000")
}

// wantExactLimit checks that a grid is accepted with a limit of its own count, and not with less.
func wantExactLimit(t *testing.T, grid parking.Grid, stays int) {
	t.Helper()
	for _, grid.MostStays = range []int{stays, stays + 1, math.MaxInt} {
		quotes := 0
		probe(t, grid, func(entry, exit time.Time) (parking.Cents, error) {
			quotes++
			return cappedHourly(entry, exit)
		})
		if quotes != stays {
			t.Errorf("%+v took %d quotes, want %d", grid, quotes, stays)
		}
	}
	if grid.MostStays = stays - 1; grid.MostStays > 0 {
		wantTooMany(t, grid, fmt.Sprint(stays), fmt.Sprint(stays-1))
	}
	for _, grid.MostStays = range []int{-1, math.MinInt} {
		wantRefusal(t, grid)
	}
}

func TestTheLimitCountsJustTheStaysThatAreQuoted(t *testing.T) {
	wantExactLimit(t, hours(0, 4), 10)

	grid := fromMidnight(270*time.Minute, time.Hour)
	grid.LongestStay = 150 * time.Minute
	wantExactLimit(t, grid, 7)
}

func TestEverySmallGridHasAnExactLimit(t *testing.T) {
	for span := time.Hour; span < 9*time.Hour; span += 20 * time.Minute {
		for longest := time.Hour; longest < 10*time.Hour; longest += 20 * time.Minute {
			stays := 0
			eachStay(int(span.Hours()), func(entry, exit time.Time) {
				if exit.Sub(entry) <= longest {
					stays++
				}
			})
			grid := fromMidnight(span, time.Hour)
			grid.LongestStay, grid.ShortestLeg = longest, 2*time.Hour
			wantExactLimit(t, grid, stays)
		}
	}
}

func TestTheWidestGridsAreRefusedAtOnce(t *testing.T) {
	began := time.Now()
	grid := parking.Grid{Start: at(0), End: at(0).AddDate(290, 0, 0), Step: time.Second, MostStays: math.MaxInt}
	wantTooMany(t, grid, "9223372036854775807")

	// These two are on either side of the largest count that fits in 64 bits.
	wantTooMany(t, fromMidnight((1<<32-1)*time.Second, time.Second), "9223372034707292160", "10000000")
	wantTooMany(t, fromMidnight((1<<32)*time.Second, time.Second), "10000000")

	grid.LongestStay, grid.MostStays = time.Second, 0
	wantTooMany(t, grid, fmt.Sprint(grid.End.Unix()-at(0).Unix()), "10000000")
	if took := time.Since(began); took > time.Second {
		t.Error("the refusals took", took)
	}
}

func TestAGridOver292YearsIsRefusedHoweverFewStaysItHas(t *testing.T) {
	grid := parking.Grid{Start: at(0), End: at(0).AddDate(290, 0, 0), Step: 876_000 * time.Hour}
	wantExactLimit(t, grid, 3)

	grid.End = at(0).AddDate(300, 0, 0)
	want := "parking: bad grid: Start and End are too far apart for a time.Duration"
	if text := wantRefusal(t, grid); text != want {
		t.Errorf("got %q, want %q", text, want)
	}
}
