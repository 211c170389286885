package parking_test

import (
	"context"
	"math"
	"runtime"
	"testing"
	"time"

	"parking"
)

// cancelLater cancels a probe a while after the last of its stays is quoted, and checks that it's
// over within a second of that. It returns what Probe did, and how long that took after the quotes.
func cancelLater(
	t *testing.T, grid parking.Grid, stays int, fee parking.FeeFunc, wait time.Duration,
) (*parking.Report, time.Duration, error) {
	t.Helper()
	ctx, cancel := context.WithCancel(t.Context())
	defer cancel()
	var lastQuote time.Time
	report, err := parking.Probe(ctx, grid, func(entry, exit time.Time) (parking.Cents, error) {
		if stays--; stays == 0 {
			lastQuote = time.Now()
			time.AfterFunc(wait, cancel)
		}
		return fee(entry, exit)
	})
	took := time.Since(lastQuote)
	if took > wait+time.Second {
		t.Errorf("a probe went on for %v after a cancel %v into its search", took-wait, wait)
	}
	return report, took, err
}

func wantCanceled(t *testing.T, report *parking.Report, err error) {
	t.Helper()
	if report != nil || err != context.Canceled {
		t.Errorf("want just the context's error, got %v (and a report: %t)", err, report != nil)
	}
}

func TestNothingIsAskedOnceTheContextIsDone(t *testing.T) {
	ctx, cancel := context.WithDeadline(t.Context(), time.Unix(0, 0))
	defer cancel()
	_, err := parking.Probe(ctx, hours(0, 3), func(_, _ time.Time) (parking.Cents, error) {
		t.Error("billing was asked")
		return 0, nil
	})
	wantError(t, err, context.DeadlineExceeded)
}

func TestACancelStopsTheSearch(t *testing.T) {
	week := fromMidnight(7*24*time.Hour, 5*time.Minute)
	report, _, err := cancelLater(t, week, 2_033_136, cappedHourly, 100*time.Millisecond)
	wantCanceled(t, report, err)
}

func TestALaterCancelLeavesTheReportAlone(t *testing.T) {
	ctx, cancel := context.WithCancel(t.Context())
	report, err := parking.Probe(ctx, hours(0, 4), cappedHourly)
	cancel()
	if err != nil {
		t.Fatal(err)
	}
	defer report.Close()
	if fee, err := report.Fee(at(0), at(4)); fee != 1600 || err != nil {
		t.Error(fee, err)
	}
}

func TestACancelInAnyQuoteGivesNoReportWhateverBillingAnswers(t *testing.T) {
	var ctx context.Context
	var cancel context.CancelFunc
	for _, fee := range []parking.FeeFunc{
		hourly,
		cappedHourly,
		randomGarage(1),
		panics,
		answer(math.MinInt64, nil), // It would overflow.
		func(_, _ time.Time) (parking.Cents, error) { return 100, ctx.Err() }, // It fails for the cancel.
	} {
		for lastHour := 1; lastHour <= 5; lastHour++ {
			for last := 1; last <= lastHour*(lastHour+1)/2; last++ {
				ctx, cancel = context.WithCancel(t.Context())
				quotes := 0
				report, err := parking.Probe(ctx, hours(0, lastHour), func(entry, exit time.Time) (parking.Cents, error) {
					if quotes++; quotes == last {
						cancel()
					}
					return fee(entry, exit)
				})
				cancel()
				wantCanceled(t, report, err)
				if quotes != last {
					t.Errorf("there were %d quotes, with a cancel in number %d", quotes, last)
				}
			}
		}
	}
}

func TestACancelAtAnyMomentOfTheSearchIsPrompt(t *testing.T) {
	eachShape(t, func(t *testing.T, grid parking.Grid) {
		steps, longest := int(grid.End.Sub(grid.Start)/grid.Step), int(grid.LongestStay/grid.Step)
		stays := steps*longest - longest*(longest-1)/2
		report, whole, err := cancelLater(t, grid, stays, scatteredFee, time.Hour)
		if err != nil {
			t.Fatal(err)
		}
		report.Close()

		for tenths := range time.Duration(10) {
			report, took, err := cancelLater(t, grid, stays, scatteredFee, whole*tenths/10)
			t.Logf("canceled at %v, and over at %v: %v", whole*tenths/10, took, err)
			if err == nil { // It beat the cancel.
				report.Close()
			} else {
				wantCanceled(t, report, err)
			}
		}
	})
}

// An ownContext hides its parent, so that whatever waits for it needs a goroutine.
type ownContext struct{ context.Context }

func (ownContext) Value(any) any { return nil }

func TestProbesThatShareAContextStopTogetherAndLeaveNothingRunning(t *testing.T) {
	before := runtime.NumGoroutine()
	ctx, cancel := context.WithCancel(t.Context())
	defer cancel()
	other, err := parking.Probe(ownContext{t.Context()}, hours(0, 3), hourly)
	if err != nil {
		t.Fatal(err)
	}
	defer other.Close()

	// Each probe waits in its only quote until all of them are there.
	const probes = 8
	inBilling, finished := make(chan bool), make(chan bool)
	for range probes {
		go func() {
			report, err := parking.Probe(ownContext{ctx}, hours(0, 1), func(entry, exit time.Time) (parking.Cents, error) {
				inBilling <- true
				<-ctx.Done()
				return hourly(entry, exit)
			})
			wantCanceled(t, report, err)
			finished <- true
		}()
	}
	for range probes {
		<-inBilling
	}
	cancel()
	for range probes {
		<-finished
	}

	wantSplit(t, other, stay(0, 3, 900))
	for began := time.Now(); runtime.NumGoroutine() > before; time.Sleep(time.Millisecond) {
		if time.Since(began) > 5*time.Second {
			t.Fatal("goroutines are left:", runtime.NumGoroutine()-before)
		}
	}
}
