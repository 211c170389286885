package parking_test

import (
	"context"
	"testing"
	"time"

	"parking"
)

// wantPromptStop cancels a probe a while after the last of its stays is quoted.
func wantPromptStop(t *testing.T, grid parking.Grid, stays int, fee parking.FeeFunc, wait time.Duration) {
	t.Helper()
	ctx, cancel := context.WithCancel(t.Context())
	defer cancel()
	var due time.Time
	report, err := parking.Probe(ctx, grid, func(entry, exit time.Time) (parking.Cents, error) {
		if stays--; stays == 0 {
			due = time.Now().Add(wait)
			time.AfterFunc(wait, cancel)
		}
		return fee(entry, exit)
	})
	if late := time.Since(due); late > time.Second {
		t.Errorf("the probe went on for %v after the cancel", late)
	}
	wantCanceled(t, report, err)
}

func wantCanceled(t *testing.T, report *parking.Report, err error) {
	t.Helper()
	if report != nil || err != context.Canceled {
		t.Errorf("want just the context's error, got %v (and a report: %t)", err, report != nil)
	}
}

func TestACancelStopsTheSearch(t *testing.T) {
	wantPromptStop(t, fromMonday(7*24*time.Hour, 5*time.Minute), 2_033_136, cappedHourly, 100*time.Millisecond)
}

func TestACancelDuringTheLastQuoteGivesNoReport(t *testing.T) {
	ctx, cancel := context.WithCancel(t.Context())
	defer cancel()
	quotes := 0
	report, err := parking.Probe(ctx, fromMonday(4*time.Hour, time.Hour), func(entry, exit time.Time) (parking.Cents, error) {
		if quotes++; quotes == 10 {
			cancel()
		}
		return cappedHourly(entry, exit)
	})
	wantCanceled(t, report, err)
}

func TestALaterCancelLeavesTheReportAlone(t *testing.T) {
	ctx, cancel := context.WithCancel(t.Context())
	report, err := parking.Probe(ctx, fromMonday(4*time.Hour, time.Hour), cappedHourly)
	cancel()
	if err != nil {
		t.Fatal(err)
	}
	defer report.Close()
	if fee, err := report.Fee(monday, monday.Add(4*time.Hour)); fee != 1600 || err != nil {
		t.Error(fee, err)
	}
}
