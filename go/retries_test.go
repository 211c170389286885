package parking_test

import (
	"context"
	"errors"
	"fmt"
	"math"
	"runtime"
	"slices"
	"testing"
	"time"
	"weak"

	"parking"
)

var sixStays = []string{"12-13", "12-14", "12-15", "13-14", "13-15", "14-15"}

func leavingLater(t *testing.T, report *parking.Report) (found []string) {
	t.Helper()
	for _, group := range groups(t, report) {
		if stay := group.Worst.Stay; group.Kind == parking.LeaveLater {
			found = append(found, fmt.Sprintf("%d of up to %v, on %d-%d",
				group.Count, group.Worst.Saving, stay.Entry.Hour(), stay.Exit.Hour()))
		}
	}
	return found
}

func TestWithNoRetriesASlipIsAGap(t *testing.T) {
	billing := scripted([]string{"12-15"}, down)
	report := probe(t, hours(12, 15), billing.fee)
	wantEqual(t, billing.asked, sixStays)
	wantPrice(t, report, 12, 15, "parking: the quote failed: billing is down")
	wantEqual(t, leavingLater(t, report), nil)
}

func TestARetryComesBeforeTheNextStay(t *testing.T) {
	billing := scripted([]string{"12-15"}, down)
	report := probe(t, withRetries(1), billing.fee)
	wantEqual(t, billing.asked, []string{"12-13", "12-14", "12-15", "12-15", "13-14", "13-15", "14-15"})
	wantPrice(t, report, 12, 15, "7.00")
	wantEqual(t, leavingLater(t, report), []string{"1 of up to 2.00, on 12-14"})
}

func TestANegativeFeeIsNotRetried(t *testing.T) {
	billing := scripted([]string{"13-14"}, answer(-1, nil))
	wantPrice(t, probe(t, withRetries(2), billing.fee), 13, 14, "-0.01")
	wantEqual(t, billing.asked, sixStays)
}

func TestAGapHasTheErrorOfItsLastTry(t *testing.T) {
	first, second := answer(0, errors.New("first")), answer(0, errors.New("second"))
	for want, third := range map[string]parking.FeeFunc{
		"third":                              answer(0, errors.New("third")),
		"the fee function panicked: no rate": panics,
	} {
		billing := scripted([]string{"12-15"}, first, second, third)
		wantPrice(t, probe(t, withRetries(2), billing.fee), 12, 15, "parking: the quote failed: "+want)
		wantEqual(t, len(billing.asked), 8)
	}
}

func TestAFreeStayAfterAPanicAndAnErrorIsNoGap(t *testing.T) {
	billing := scripted([]string{"12-13"}, panics, down, answer(0, nil))
	report := probe(t, withRetries(2), billing.fee)
	wantEqual(t, len(billing.asked), 8)
	wantPrice(t, report, 12, 13, "0.00")
	for _, band := range table(t, report) {
		if _, err := band.Fee(); err != nil {
			t.Error(err)
		}
	}
}

func TestAMendedSlipLeavesNoTraceInAComparison(t *testing.T) {
	billing := scripted(sixStays, down)
	retried, clean := probe(t, withRetries(1), billing.fee), probe(t, hours(12, 15), tariffA)
	wantEqual(t, len(billing.asked), 12)
	for _, c := range []*parking.Comparison{compareReports(t, clean, retried), compareReports(t, retried, clean)} {
		wantEqual(t, c.Stays, parking.StayCounts{Same: 6})
		wantChanges(t, c)
		wantVerdicts(t, c, 3)
	}
}

func TestAReportDoesNotKeepTheErrorOfAMendedSlip(t *testing.T) {
	var slip weak.Pointer[badError]
	billing := scripted([]string{"12-15"}, func(_, _ time.Time) (parking.Cents, error) {
		err := &badError{}
		slip = weak.Make(err)
		return 0, err
	})
	report := probe(t, withRetries(1), billing.fee)
	runtime.GC()
	if slip.Value() != nil {
		t.Error("the error is still held")
	}
	wantPrice(t, report, 12, 15, "7.00")
}

func TestNoTryBeginsAfterACancel(t *testing.T) {
	ctx, cancel := context.WithCancel(t.Context())
	defer cancel()
	cancels := func(_, _ time.Time) (parking.Cents, error) {
		cancel()
		return 0, errDown
	}
	billing := scripted([]string{"12-14"}, down, cancels, down, down, down, down)
	report, err := parking.Probe(ctx, withRetries(5), billing.fee)
	wantEqual(t, report, nil)
	wantEqual(t, err, context.Canceled)
	wantEqual(t, billing.asked, []string{"12-13", "12-14", "12-14"})
}

func TestNegativeRetriesAreABadGrid(t *testing.T) {
	for _, retries := range []int{-1, math.MinInt} {
		wantEqual(t, wantRefusal(t, withRetries(retries)), "parking: bad grid: Retries can't be negative")
	}
}

func TestRetriesUseOnlyWhatTheLimitLeavesOver(t *testing.T) {
	grid := withRetries(2)
	grid.MostStays = 9
	billing := scripted([]string{"12-13", "12-15", "13-15"}, answer(0, errors.New("first")), down)
	report := probe(t, grid, billing.fee)
	wantEqual(t, billing.asked, []string{"12-13", "12-13", "12-13", "12-14", "12-15", "12-15", "13-14", "13-15", "14-15"})
	wantPrice(t, report, 12, 13, "4.00")
	wantPrice(t, report, 12, 15, "parking: the quote failed: billing is down")
	wantPrice(t, report, 14, 15, "4.00")

	// This gap shares a band with the one above, so only its lookup has its own error.
	wantEqual(t, price(report.Fee(at(13), at(15))), "parking: the quote failed: first")
}

func TestRetriesNeitherPassTheLimitNorGetAGridRefused(t *testing.T) {
	grid := withRetries(math.MaxInt)
	wantExactLimit(t, grid, 6)
	for _, grid.MostStays = range []int{6, 7, 100} {
		billing := scripted(sixStays, slices.Repeat([]parking.FeeFunc{down}, 100)...)
		probe(t, grid, billing.fee)
		wantEqual(t, len(billing.asked), grid.MostStays)
		wantEqual(t, slices.Compact(billing.asked), sixStays)
	}
}

// wantShortfall checks a probe's number of quotes, its gaps, and how many of those were short of retries.
func wantShortfall(t *testing.T, billing *flaky, retries, limit, quotes int, gaps []string, short int) {
	t.Helper()
	grid := withRetries(retries)
	grid.MostStays = limit
	report := probe(t, grid, billing.fee)
	wantEqual(t, len(billing.asked), quotes)
	for entry := 12; entry < 15; entry++ {
		for exit := entry + 1; exit <= 15; exit++ {
			want := price(tariffA(at(entry), at(exit)))
			if slices.Contains(gaps, fmt.Sprint(entry, "-", exit)) {
				want = "parking: the quote failed: billing is down"
			}
			wantPrice(t, report, entry, exit, want)
		}
	}
	got, err := report.GapsShortOfRetries()
	wantError(t, err, nil)
	wantEqual(t, got, short)
}

func TestASkippedRetryIsCounted(t *testing.T) {
	slip := []string{"12-15"}
	wantShortfall(t, scripted(slip, down), 1, 6, 6, slip, 1)
	wantShortfall(t, scripted(slip, down), 1, 7, 7, nil, 0)
	wantShortfall(t, scripted(slip, down), 0, 6, 6, slip, 0)
}

func TestAGapThatHadAllItsRetriesIsNotCounted(t *testing.T) {
	billing := func() *flaky {
		billing := scripted([]string{"12-15"}, down)
		billing.scripts["12-13"] = slices.Repeat([]parking.FeeFunc{down}, 99)
		return billing
	}
	wantShortfall(t, billing(), 2, 7, 7, []string{"12-13", "12-15"}, 2)
	wantShortfall(t, billing(), 2, 8, 8, []string{"12-13", "12-15"}, 1)
	wantShortfall(t, billing(), 2, 9, 9, []string{"12-13"}, 0)
}

func TestOneStayCanUseUpAllOfTheRetries(t *testing.T) {
	grid := withRetries(math.MaxInt)
	grid.MostStays = 100
	tries := map[string]int{}
	report := probe(t, grid, func(entry, exit time.Time) (parking.Cents, error) {
		stay := fmt.Sprint(entry.Hour(), "-", exit.Hour())
		if tries[stay]++; stay == "12-13" || stay == "12-15" && tries[stay] == 1 {
			return 0, fmt.Errorf("try %d", tries[stay])
		}
		return tariffA(entry, exit)
	})
	wantEqual(t, tries, map[string]int{"12-13": 95, "12-14": 1, "12-15": 1, "13-14": 1, "13-15": 1, "14-15": 1})
	wantPrice(t, report, 12, 13, "parking: the quote failed: try 95")
	wantPrice(t, report, 12, 15, "parking: the quote failed: try 1")
	short, err := report.GapsShortOfRetries()
	wantError(t, err, nil)
	wantEqual(t, short, 2)
}
