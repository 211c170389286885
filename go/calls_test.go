package parking_test

// Shared ways to call the library. Those that take a T fail the test if the call goes wrong.

import (
	"context"
	"errors"
	"fmt"
	"runtime"
	"strings"
	"sync"
	"testing"
	"time"

	"parking"
)

func probe(t *testing.T, grid parking.Grid, fee parking.FeeFunc) *parking.Report {
	t.Helper()
	report, err := parking.Probe(t.Context(), grid, fee)
	if err != nil {
		t.Fatal(err)
	}
	t.Cleanup(report.Close)
	return report
}

func table(t *testing.T, report *parking.Report) []parking.Band {
	t.Helper()
	bands, err := report.Table()
	if err != nil {
		t.Fatal(err)
	}
	return bands
}

func groups(t *testing.T, report *parking.Report) []parking.Group {
	t.Helper()
	found, err := report.Groups()
	if err != nil {
		t.Fatal(err)
	}
	return found
}

func compareReports(t *testing.T, older, newer *parking.Report) *parking.Comparison {
	t.Helper()
	comparison, err := parking.Compare(t.Context(), older, newer)
	if err != nil {
		t.Fatal(err)
	}
	t.Cleanup(comparison.Close)
	return comparison
}

func compare(t *testing.T, grid parking.Grid, older, newer parking.FeeFunc) *parking.Comparison {
	t.Helper()
	return compareReports(t, probe(t, grid, older), probe(t, grid, newer))
}

func refusal(t *testing.T, ctx context.Context, older, newer *parking.Report) error {
	t.Helper()
	comparison, err := parking.Compare(ctx, older, newer)
	if comparison != nil || err == nil {
		t.Fatalf("want just an error, got %v and %v", comparison, err)
	}
	return err
}

func changes(t *testing.T, comparison *parking.Comparison) []parking.Change {
	t.Helper()
	lines, err := comparison.Table()
	if err != nil {
		t.Fatal(err)
	}
	return lines
}

func readOddities(c *parking.Comparison, verdict parking.Verdict) (all []parking.OddityChange, _ error) {
	for change, err := range c.Oddities(verdict) {
		if err != nil {
			return all, err
		}
		all = append(all, change)
	}
	return all, nil
}

func changedOddities(t *testing.T, c *parking.Comparison, verdict parking.Verdict) []parking.OddityChange {
	t.Helper()
	all, err := readOddities(c, verdict)
	if err != nil {
		t.Fatal(err)
	}
	wantEqual(t, len(all), c.Verdicts[verdict])
	return all
}

// printedGaps returns the error of a one-stay grid, from each call that shows it, once it has
// printed them in every way.
func printedGaps(t *testing.T, fee parking.FeeFunc) []error {
	t.Helper()
	report := probe(t, hours(0, 1), fee)
	_, ofStay := report.Fee(at(0), at(1))
	_, ofSplit := report.CheapestSplit(at(0), at(1))
	_, ofBand := table(t, report)[0].Fee()
	gaps := []error{ofStay, ofSplit, ofBand}
	for _, gap := range gaps {
		wantError(t, gap, parking.ErrGap)
		_ = fmt.Sprintf("%v %+[1]v %#[1]v %[1]s %[1]q", gap)
		if !strings.HasPrefix(gap.Error(), "parking: the quote failed: ") {
			t.Error(gap)
		}
	}
	return gaps
}

// copyOf is in a function of its own, so that the original can be collected.
func copyOf[T any](original *T, err error) *T {
	if err != nil {
		panic(err)
	}
	copied := *original
	return &copied
}

// collectGarbage also leaves time for the cleanups, which run in the background.
func collectGarbage() {
	for range 3 {
		runtime.GC()
		time.Sleep(time.Millisecond)
	}
}

// untilClosed repeats each job in a goroutine of its own, and closes everything at once while
// they're all busy. Each has to end with ErrClosed.
func untilClosed(t *testing.T, jobs []func() error, closers ...func()) {
	var started, finished sync.WaitGroup
	started.Add(len(jobs))
	finished.Add(len(jobs) + len(closers))
	for _, job := range jobs {
		go func() {
			defer finished.Done()
			err := errors.Join(job(), job())
			started.Done()
			for err == nil {
				err = job()
			}
			wantError(t, err, parking.ErrClosed)
		}()
	}
	started.Wait()
	for _, close := range closers {
		go func() {
			defer finished.Done()
			close()
		}()
	}
	finished.Wait()
}
