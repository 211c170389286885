package parking_test

import (
	"fmt"
	"runtime"
	"testing"
	"time"

	"parking"
)

// copyOf is in a function of its own, so that the original can be collected.
func copyOf[T any](original *T, err error) *T {
	if err != nil {
		panic(err)
	}
	copied := *original
	return &copied
}

// collectGarbage also leaves time for the cleanups, which run in the background.
func collectGarbage() {
	for range 3 {
		runtime.GC()
		time.Sleep(time.Millisecond)
	}
}

// reuseMemory leaves other comparisons open, in any memory that has been freed.
func reuseMemory(t *testing.T, older *parking.Report) {
	other := probe(t, fromNoon(15), byHours(400, 800, 1300))
	for range 50 {
		compareReports(t, older, other)
	}
}

func TestACopyOfAClosedComparisonIsClosed(t *testing.T) {
	older := probe(t, fromNoon(15), byHours(400, 800, 1200))
	original := compareReports(t, older, probe(t, fromNoon(15), tariffA))
	copied := copyOf(original, nil)
	original.Close()
	reuseMemory(t, older)

	_, err := copied.Table()
	wantError(t, err, parking.ErrClosed)
	_, err = readOddities(copied, parking.New)
	wantError(t, err, parking.ErrClosed)
	wantEqual(t, copied.Verdicts[parking.New], 3)
}

func TestACopyOfACollectedComparisonHasItsOddities(t *testing.T) {
	older := probe(t, fromNoon(15), byHours(400, 800, 1200))
	copied := copyOf(parking.Compare(t.Context(), older, probe(t, fromNoon(15), tariffA)))
	collectGarbage()
	reuseMemory(t, older)

	var got []string
	for _, change := range changedOddities(t, copied, parking.New) {
		got = append(got, fmt.Sprintf("%v on %d-%d", change.Kind, change.Entry.Hour(), change.Exit.Hour()))
	}
	wantEqual(t, got, []string{"leaving later on 12-14", "reentering on 12-14", "reentering on 13-15"})
}

func TestClosingAReportOrItsCopyClosesBoth(t *testing.T) {
	for first := range 2 {
		original := probe(t, fromNoon(15), tariffA)
		both := [2]*parking.Report{original, copyOf(original, nil)}
		both[first].Close()
		_, err := both[1-first].Fee(utc(12), utc(13))
		wantError(t, err, parking.ErrClosed)
		both[1-first].Close()
	}
}
