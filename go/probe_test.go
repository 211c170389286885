package parking_test

import (
	"context"
	"errors"
	"math"
	"runtime"
	"testing"
	"time"

	"parking"
)

var midnight = time.Date(2027, 1, 6, 0, 0, 0, 0, time.FixedZone("garage", -5*3600))

var errDown = errors.New("billing is down")

func at(hour int) time.Time { return midnight.Add(time.Duration(hour) * time.Hour) }

func hours(first, last int) parking.Grid {
	return parking.Grid{Start: at(first), End: at(last), Step: time.Hour}
}

func hourly(entry, exit time.Time) (parking.Cents, error) {
	return 300 * parking.Cents(exit.Sub(entry)/time.Hour), nil
}

func probe(t *testing.T, grid parking.Grid, fee parking.FeeFunc) *parking.Report {
	t.Helper()
	report, err := parking.Probe(t.Context(), grid, fee)
	if err != nil {
		t.Fatal(err)
	}
	t.Cleanup(report.Close)
	return report
}

func wantError(t *testing.T, got, want error) {
	t.Helper()
	if !errors.Is(got, want) {
		t.Errorf("got the error %v, want %v", got, want)
	}
}

func TestBillingSeesLocalTimes(t *testing.T) {
	report := probe(t, hours(8, 12), func(entry, exit time.Time) (parking.Cents, error) {
		return parking.Cents(entry.Hour()*100 + exit.Hour()), nil
	})
	if fee, err := report.Fee(at(9).UTC(), at(11)); fee != 911 || err != nil {
		t.Error(fee, err)
	}
}

func TestNothingIsSaidOffTheGrid(t *testing.T) {
	grid := hours(8, 12)
	grid.LongestStay = 2 * time.Hour
	report := probe(t, grid, hourly)
	for _, stay := range [][2]time.Time{
		{at(8), at(9).Add(time.Nanosecond)}, {at(8).Add(time.Second), at(9)},
		{at(7), at(9)}, {at(11), at(13)}, {at(9), at(9)}, {at(10), at(9)}, {at(8), at(11)}, {},
	} {
		_, err := report.Fee(stay[0], stay[1])
		wantError(t, err, parking.ErrNotProbed)
		_, err = report.CheapestSplit(stay[0], stay[1])
		wantError(t, err, parking.ErrNotProbed)
	}
}

func TestErrorsAndPanicsAreGaps(t *testing.T) {
	report := probe(t, hours(0, 3), func(entry, exit time.Time) (parking.Cents, error) {
		switch entry.Hour() {
		case 0:
			return 100, errDown
		case 1:
			panic("no rate")
		}
		return 0, nil
	})
	_, err := report.Fee(at(0), at(2))
	wantError(t, err, parking.ErrGap)
	wantError(t, err, errDown)
	_, err = report.Fee(at(1), at(2))
	wantError(t, err, parking.ErrGap)
	if fee, err := report.Fee(at(2), at(3)); fee != 0 || err != nil {
		t.Error("a free stay isn't a gap:", fee, err)
	}
}

func TestBadGridsAreRefused(t *testing.T) {
	for _, grid := range []parking.Grid{
		{},
		{Start: at(0), End: at(2), Step: -time.Hour},
		{Start: at(2), End: at(0), Step: time.Hour},
		{Start: at(0), End: at(2), Step: 3 * time.Hour},
		{Start: at(0), End: at(2), Step: time.Hour, LongestStay: time.Minute},
		{Start: at(0), End: at(2), Step: time.Hour, LongestStay: -time.Hour},
		{Start: at(0), End: at(2), Step: 1500 * time.Millisecond},
		{Start: at(0).Add(time.Millisecond), End: at(2), Step: time.Hour},
		{Start: at(0), End: at(2), Step: time.Hour, ShortestLeg: -time.Hour},
		{Start: at(0), End: at(2), Step: time.Hour, ShortestLeg: time.Millisecond},
		{End: at(2), Step: time.Hour},
	} {
		_, err := parking.Probe(t.Context(), grid, hourly)
		wantError(t, err, parking.ErrBadGrid)
	}
}

func TestCancelingStopsTheQuotes(t *testing.T) {
	for _, last := range []int{2, 6} { // The grid has six stays.
		ctx, cancel := context.WithCancel(t.Context())
		count := 0
		_, err := parking.Probe(ctx, hours(0, 3), func(_, _ time.Time) (parking.Cents, error) {
			if count++; count == last {
				cancel()
			}
			return 100, ctx.Err()
		})
		cancel()
		wantError(t, err, context.Canceled)
		if count != last {
			t.Error("quotes:", count)
		}
	}
}

func TestFeeFunctionMayEndItsGoroutineOrUseTheLibrary(t *testing.T) {
	ended := make(chan bool)
	go func() {
		defer close(ended)
		parking.Probe(t.Context(), hours(0, 3), func(_, _ time.Time) (parking.Cents, error) {
			runtime.Goexit()
			return 0, nil
		})
	}()
	<-ended

	report := probe(t, hours(0, 3), probe(t, hours(0, 3), hourly).Fee)
	if fee, err := report.Fee(at(0), at(3)); fee != 900 || err != nil {
		t.Error(fee, err)
	}
}

func TestCentsPrint(t *testing.T) {
	for cents, want := range map[parking.Cents]string{
		0: "0.00", 1205: "12.05", -5: "-0.05", math.MinInt64: "-92233720368547758.08",
	} {
		if cents.String() != want {
			t.Errorf("got %v, want %s", cents, want)
		}
	}
}
