package parking_test

import (
	"fmt"
	"strings"
	"testing"
	"time"

	"parking"
)

// A selfPanic can't be printed, even by fmt, which survives only one panic.
type selfPanic struct{}

func (s selfPanic) Error() string { panic(s) }

func TestAPanicThatCannotBePrintedIsAGap(t *testing.T) {
	one, two := monday.Add(time.Hour), monday.Add(2*time.Hour)
	report := probe(t, fromMonday(2*time.Hour, time.Hour), func(entry, exit time.Time) (parking.Cents, error) {
		if exit.Sub(entry) == 2*time.Hour {
			panic(selfPanic{})
		}
		return cappedHourly(entry, exit)
	})

	_, err := report.Fee(monday, two)
	wantError(t, err, parking.ErrGap)
	if text := fmt.Sprint(err); !strings.HasPrefix(text, "parking: the quote failed: the fee function panicked: ") {
		t.Error(text)
	}
	for _, entry := range []time.Time{monday, one} {
		if fee, err := report.Fee(entry, entry.Add(time.Hour)); fee != 400 || err != nil {
			t.Error(fee, err)
		}
	}
}
