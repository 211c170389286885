package parking_test

import (
	"context"
	"fmt"
	"iter"
	"math"
	"runtime"
	"runtime/debug"
	"slices"
	"strings"
	"testing"
	"time"

	"parking"
)

// wantUsualReport checks for the bands and groups that tariffA has from 12:00 to 15:00.
func wantUsualReport(t *testing.T, report *parking.Report) {
	t.Helper()
	wantEqual(t, len(table(t, report)), 3)
	wantEqual(t, len(groups(t, report)), 2)
}

func TestBillingMayPullItsFeesFromAnIterator(t *testing.T) {
	replay := func(t *testing.T) {
		next, stop := iter.Pull(slices.Values([]parking.Cents{400, 900, 700, 400, 900, 400}))
		defer stop()
		wantUsualReport(t, probe(t, hours(12, 15), func(_, _ time.Time) (parking.Cents, error) {
			fee, _ := next()
			return fee, nil
		}))
	}
	t.Run("on any thread", replay)
	t.Run("locked to a thread", func(t *testing.T) {
		runtime.LockOSThread()
		defer runtime.UnlockOSThread()
		replay(t)
	})
}

func countUp(yield func(int) bool) {
	for number := 1; yield(number); number++ {
	}
}

func TestBillingThatMakesAnIteratorInAProbeWorksAfterIt(t *testing.T) {
	var nextRequest func() (int, bool)
	var stop func()
	billing := func(entry, exit time.Time) (parking.Cents, error) {
		if nextRequest == nil {
			nextRequest, stop = iter.Pull(countUp)
		}
		nextRequest()
		return tariffA(entry, exit)
	}
	wantUsualReport(t, probe(t, hours(12, 15), billing))
	defer stop()
	wantEqual(t, price(billing(at(12), at(13))), "4.00")
}

// asIfDirect returns a check that it's being called as the caller of asIfDirect could call it: on
// that goroutine, with no C in between, and locked to a thread just as that is.
func asIfDirect(t *testing.T) (check func(), stop func()) {
	goroutine := func(stack []byte) string { return strings.Fields(string(stack))[1] }
	want := goroutine(debug.Stack())
	next, stop := iter.Pull(countUp)
	return func() {
		if stack := debug.Stack(); goroutine(stack) != want || strings.Contains(string(stack), "_Cfunc_") {
			t.Errorf("the caller's code wasn't called directly:\n%s", stack)
			return
		}
		next() // This is fatal if the locks differ.
	}, stop
}

// These call a function whenever they're used.
type (
	hookedError   struct{ hook func() }
	hookedContext struct {
		context.Context
		hook func()
	}
)

func (h *hookedError) Error() string { h.hook(); return "no rate" }
func (h hookedContext) Err() error   { h.hook(); return h.Context.Err() }

// useEverything gives the library each kind of code that a caller can, and all of it calls hook.
func useEverything(t *testing.T, hook func()) {
	ctx := hookedContext{context.Background(), hook}
	fails := answer(0, &hookedError{hook})
	crashes := func(_, _ time.Time) (parking.Cents, error) { panic(&hookedError{hook}) }
	billing := scripted([]string{"12-13", "13-14"}, fails, crashes)
	billing.scripts["14-15"] = []parking.FeeFunc{crashes, fails}
	report, err := parking.Probe(ctx, withRetries(1), func(entry, exit time.Time) (parking.Cents, error) {
		hook()
		return billing.fee(entry, exit)
	})
	if err != nil {
		t.Fatal(err)
	}
	defer report.Close()
	wantEqual(t, price(report.Fee(at(14), at(15))), "parking: the quote failed: no rate")
	table(t, report)
	for range groups(t, report)[0].Oddities() {
		hook()
	}

	comparison, err := parking.Compare(ctx, probe(t, hours(12, 15), flatFee), report)
	if err != nil {
		t.Fatal(err)
	}
	defer comparison.Close()
	changes(t, comparison)
	for range comparison.Oddities(parking.New) {
		hook()
	}
}

func TestAllOfTheCallersCodeRunsAsIfItWereCalledDirectly(t *testing.T) {
	for name, within := range map[string]func(*testing.T, func()){
		"a test": func(_ *testing.T, work func()) { work() },
		"an iterator": func(_ *testing.T, work func()) {
			next, stop := iter.Pull(func(func(int) bool) { work() })
			defer stop()
			next()
		},
		"another probe": func(t *testing.T, work func()) {
			probe(t, hours(12, 13), func(_, _ time.Time) (parking.Cents, error) { work(); return 0, nil })
		},
	} {
		for locks := range 3 {
			t.Run(fmt.Sprintf("in %s, with %d locks", name, locks), func(t *testing.T) {
				for range locks {
					runtime.LockOSThread()
					defer runtime.UnlockOSThread()
				}
				within(t, func() {
					check, stop := asIfDirect(t)
					defer stop()
					useEverything(t, check)
					check()
				})
			})
		}
	}
}

// A quote is about as much work as a lookup, unless it's handed from one thread to another.
func TestAQuoteTakesNoLongerThanThreeLookups(t *testing.T) {
	const stays = 20_000
	grid := fromMidnight(stays*time.Minute, time.Minute)
	grid.LongestStay = time.Minute
	entry, exit := grid.Start, grid.Start.Add(time.Minute)

	// A busy machine can hold up one try.
	quoting, looking := time.Duration(math.MaxInt64), time.Duration(0)
	for try := 0; try < 5 && quoting > 3*looking; try++ {
		began := time.Now()
		report := probe(t, grid, func(_, to time.Time) (parking.Cents, error) {
			if to.Equal(grid.End) {
				quoting = time.Since(began)
			}
			return 500, nil
		})
		began = time.Now()
		for range stays {
			report.Fee(entry, exit)
		}
		looking = time.Since(began)
	}
	t.Logf("quoting took %v, and as many lookups %v", quoting, looking)
	if quoting > 3*looking {
		t.Fail()
	}
}
