package parking_test

import (
	"context"
	"errors"
	"fmt"
	"math"
	"runtime"
	"slices"
	"sync"
	"testing"
	"time"

	"parking"
)

// driftingTimes returns the same whole second twice. Both come from time.Now, and the second one's
// monotonic reading is a little behind the first one's.
func driftingTimes(t *testing.T) (time.Time, time.Time) {
	first := time.Now()
	first = first.Add(-time.Duration(first.Nanosecond()))
	for range 100_000 {
		second := time.Now()
		second = second.Add(first.Round(0).Sub(second))
		if second.Before(first) {
			return first, second
		} else if first.Before(second) {
			return second, first
		}
	}
	t.Skip("this machine's two clocks never differ")
	return first, first
}

func TestAGridFromTimeNowHasItsLongestStay(t *testing.T) {
	start, behind := driftingTimes(t)
	end := behind.Add(3 * time.Hour)
	for _, step := range []time.Duration{time.Hour, 3 * time.Hour} {
		report := probe(t, parking.Grid{Start: start, End: end, Step: step}, hourly)
		if fee, err := report.Fee(start, end); fee != 900 || err != nil {
			t.Error(fee, err)
		}
	}
}

func TestEachStayIsAskedAboutOnceEvenIfItFails(t *testing.T) {
	// The grid begins before 1970, and its end and longest stay fall just short of another step.
	start, step := time.Unix(-100, 0), 90*time.Second
	grid := parking.Grid{Start: start, End: start.Add(4*step - 1), Step: step, LongestStay: 3*step - 1}
	var asked [][2]int64
	report := probe(t, grid, func(entry, exit time.Time) (parking.Cents, error) {
		asked = append(asked, [2]int64{entry.Unix(), exit.Unix()})
		return 0, errDown
	})

	// Reading the report asks nothing more.
	table(t, report)
	groups(t, report)
	_, err := report.Fee(start, start.Add(step))
	wantError(t, err, parking.ErrGap)
	_, err = report.CheapestSplit(start, start.Add(2*step))
	wantError(t, err, parking.ErrGap)

	if want := [][2]int64{{-100, -10}, {-100, 80}, {-10, 80}, {-10, 170}, {80, 170}}; !slices.Equal(asked, want) {
		t.Errorf("asked about %v, want %v", asked, want)
	}
}

func TestEveryFeeComesBackAsQuoted(t *testing.T) {
	for _, want := range []parking.Cents{math.MinInt64, -1, 0, 1<<53 + 1, math.MaxInt64} {
		report := probe(t, hours(0, 1), func(_, _ time.Time) (parking.Cents, error) { return want, nil })
		if fee, err := report.Fee(at(0), at(1)); fee != want || err != nil {
			t.Errorf("got %v, %v, want %v", fee, err, want)
		}
		if fee, err := table(t, report)[0].Fee(); fee != want || err != nil {
			t.Errorf("the table has %v, %v, want %v", fee, err, want)
		}
		wantSplit(t, report, stay(0, 1, want))
	}
}

func TestProbesAtOnceKeepTheirOwnAnswers(t *testing.T) {
	var reports [8]*parking.Report
	var errs [len(reports)]error
	var inBilling, finished sync.WaitGroup
	inBilling.Add(len(reports))
	finished.Add(len(reports))
	for i := range reports {
		go func() {
			defer finished.Done()
			// No probe gets its first answer until all of them have asked.
			waitForAll := sync.OnceFunc(func() { inBilling.Done(); inBilling.Wait() })
			defer waitForAll()
			reports[i], errs[i] = parking.Probe(t.Context(), hours(0, 10), func(entry, exit time.Time) (parking.Cents, error) {
				waitForAll()
				return randomGarage(uint64(i))(entry, exit)
			})
		}()
	}
	finished.Wait()

	for i, report := range reports {
		if errs[i] != nil {
			t.Fatal(errs[i])
		}
		eachStay(10, func(entry, exit time.Time) {
			want, wantErr := randomGarage(uint64(i))(entry, exit)
			if got, err := report.Fee(entry, exit); got != want || !errors.Is(err, wantErr) {
				t.Errorf("probe %d, %v to %v: got %v, %v", i, entry, exit, got, err)
			}
		})
		report.Close()
	}
}

func TestNothingIsSaidOffTheGrid(t *testing.T) {
	grid := hours(8, 12)
	grid.LongestStay = 2 * time.Hour
	report := probe(t, grid, hourly)
	for _, stay := range [][2]time.Time{
		{at(8), at(9).Add(time.Nanosecond)}, {at(8).Add(time.Second), at(9)},
		{at(7), at(9)}, {at(11), at(13)}, {at(9), at(9)}, {at(10), at(9)}, {at(8), at(11)}, {},
	} {
		_, err := report.Fee(stay[0], stay[1])
		wantError(t, err, parking.ErrNotProbed)
		_, err = report.CheapestSplit(stay[0], stay[1])
		wantError(t, err, parking.ErrNotProbed)
	}
	for _, band := range table(t, report) {
		if band.FirstEntry.Before(grid.Start) || band.LastExit.After(grid.End) ||
			band.Shortest < grid.Step || band.Longest > grid.LongestStay {
			t.Errorf("this band reaches past the grid: %+v", band)
		}
	}
}

func TestErrorsAndPanicsAreGaps(t *testing.T) {
	report := probe(t, hours(0, 3), func(entry, exit time.Time) (parking.Cents, error) {
		switch entry.Hour() {
		case 0:
			return 100, errDown
		case 1:
			panic("no rate")
		}
		return 0, nil
	})
	_, err := report.Fee(at(0), at(2))
	wantError(t, err, parking.ErrGap)
	wantError(t, err, errDown)
	_, err = report.Fee(at(1), at(2))
	wantError(t, err, parking.ErrGap)
	if fee, err := report.Fee(at(2), at(3)); fee != 0 || err != nil {
		t.Error("a free stay isn't a gap:", fee, err)
	}
}

func TestBadGridsAreRefused(t *testing.T) {
	for _, grid := range []parking.Grid{
		{},
		{Start: at(0), End: at(2), Step: -time.Hour},
		{Start: at(2), End: at(0), Step: time.Hour},
		{Start: at(0), End: at(2), Step: 3 * time.Hour},
		{Start: at(0), End: at(2), Step: time.Hour, LongestStay: time.Minute},
		{Start: at(0), End: at(2), Step: time.Hour, LongestStay: -time.Hour},
		{Start: at(0), End: at(2), Step: 1500 * time.Millisecond},
		{Start: at(0).Add(time.Millisecond), End: at(2), Step: time.Hour},
		{Start: at(0), End: at(2), Step: time.Hour, ShortestLeg: -time.Hour},
		{Start: at(0), End: at(2), Step: time.Hour, ShortestLeg: time.Millisecond},
		{End: at(2), Step: time.Hour},
	} {
		_, err := parking.Probe(t.Context(), grid, hourly)
		wantError(t, err, parking.ErrBadGrid)
	}
}

func TestEachBadSettingIsRefusedInTurnWhateverTheContextSays(t *testing.T) {
	ctx, cancel := context.WithCancel(t.Context())
	cancel()
	grid := parking.Grid{
		Start: at(12), End: at(15), LongestStay: time.Minute, ShortestLeg: -time.Hour, MostStays: -1, Retries: -1,
	}
	billing := scripted(nil)
	for _, step := range []struct {
		refusal string
		mend    func()
	}{
		{"Step has to be positive", func() { grid.Step = time.Hour }},
		{"End-Start and LongestStay have to be at least one Step", func() { grid.LongestStay = 0 }},
		{"ShortestLeg can't be negative", func() { grid.ShortestLeg = 0 }},
		{"MostStays can't be negative", func() { grid.MostStays = 5 }},
		{"Retries can't be negative", func() { grid.Retries = 0 }},
		{
			"it has 6 stays, and the limit (MostStays) is 5; a longer Step or a shorter LongestStay makes fewer",
			func() { grid.MostStays = 6 },
		},
	} {
		_, err := parking.Probe(ctx, grid, billing.fee)
		wantError(t, err, parking.ErrBadGrid)
		wantEqual(t, fmt.Sprint(err), "parking: bad grid: "+step.refusal)
		step.mend()
	}
	_, err := parking.Probe(ctx, grid, billing.fee)
	wantEqual(t, err, context.Canceled)
	wantEqual(t, billing.asked, nil)
}

func TestAMissingContextOrFeeFunctionIsRefused(t *testing.T) {
	if _, err := parking.Probe(nil, hours(0, 3), hourly); err == nil {
		t.Error("a probe ran with no context")
	}
	if _, err := parking.Probe(t.Context(), hours(0, 3), nil); err == nil {
		t.Error("a probe ran with no fee function")
	}
}

func TestFeeFunctionMayEndItsGoroutineOrUseTheLibrary(t *testing.T) {
	ended := make(chan bool)
	go func() {
		defer close(ended)
		parking.Probe(t.Context(), hours(0, 3), func(_, _ time.Time) (parking.Cents, error) {
			runtime.Goexit()
			return 0, nil
		})
	}()
	<-ended

	report := probe(t, hours(0, 3), probe(t, hours(0, 3), hourly).Fee)
	if fee, err := report.Fee(at(0), at(3)); fee != 900 || err != nil {
		t.Error(fee, err)
	}
}

func TestCentsPrint(t *testing.T) {
	for cents, want := range map[parking.Cents]string{
		0: "0.00", 1205: "12.05", -5: "-0.05", math.MinInt64: "-92233720368547758.08",
	} {
		if cents.String() != want {
			t.Errorf("got %v, want %s", cents, want)
		}
	}
}
