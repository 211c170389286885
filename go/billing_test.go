package parking_test

import (
	"iter"
	"runtime"
	"slices"
	"testing"
	"time"

	"parking"
)

// wantUsualReport checks for the bands and groups that tariffA has from 12:00 to 15:00.
func wantUsualReport(t *testing.T, report *parking.Report) {
	t.Helper()
	wantEqual(t, len(table(t, report)), 3)
	wantEqual(t, len(groups(t, report)), 2)
}

func TestBillingMayPullItsFeesFromAnIterator(t *testing.T) {
	replay := func(t *testing.T) {
		next, stop := iter.Pull(slices.Values([]parking.Cents{400, 900, 700, 400, 900, 400}))
		defer stop()
		wantUsualReport(t, probe(t, fromNoon(15), func(_, _ time.Time) (parking.Cents, error) {
			fee, _ := next()
			return fee, nil
		}))
	}
	t.Run("on any thread", replay)
	t.Run("locked to a thread", func(t *testing.T) {
		runtime.LockOSThread()
		defer runtime.UnlockOSThread()
		replay(t)
	})
}

func countUp(yield func(int) bool) {
	for number := 1; yield(number); number++ {
	}
}

func TestBillingThatMakesAnIteratorInAProbeWorksAfterIt(t *testing.T) {
	var nextRequest func() (int, bool)
	var stop func()
	billing := func(entry, exit time.Time) (parking.Cents, error) {
		if nextRequest == nil {
			nextRequest, stop = iter.Pull(countUp)
		}
		nextRequest()
		return tariffA(entry, exit)
	}
	wantUsualReport(t, probe(t, fromNoon(15), billing))
	defer stop()
	wantEqual(t, price(billing(utc(12), utc(13))), "4.00")
}
