package parking_test

import (
	"errors"
	"fmt"
	"io/fs"
	"strings"
	"testing"
	"time"

	"parking"
)

func TestAPanicThatCannotBePrintedIsAGap(t *testing.T) {
	report := probe(t, hours(0, 2), func(entry, exit time.Time) (parking.Cents, error) {
		if exit.Sub(entry) == 2*time.Hour {
			panic(selfPanic{})
		}
		return cappedHourly(entry, exit)
	})

	_, err := report.Fee(at(0), at(2))
	wantError(t, err, parking.ErrGap)
	if text := fmt.Sprint(err); !strings.HasPrefix(text, "parking: the quote failed: the fee function panicked: ") {
		t.Error(text)
	}
	for _, entry := range []time.Time{at(0), at(1)} {
		if fee, err := report.Fee(entry, entry.Add(time.Hour)); fee != 400 || err != nil {
			t.Error(fee, err)
		}
	}
}

// Each of these panics with what it holds, in one of the methods that fmt calls.
type (
	badError     struct{ cause any }
	badStringer  struct{ cause any }
	badFormatter struct{ cause any }
)

func (b *badError) Error() string              { panic(b.cause) }
func (b *badStringer) String() string          { panic(b.cause) }
func (b *badFormatter) Error() string          { return "only fmt can't print this" }
func (b *badFormatter) Format(fmt.State, rune) { panic(b.cause) }

// awkwardValues returns every value that's made of up to this many layers of trouble.
func awkwardValues(layers int) []any {
	values := []any{nil, "no rate", errDown, selfPanic{}, (*badError)(nil)}
	if layers > 0 {
		for _, inner := range awkwardValues(layers - 1) {
			values = append(values, &badError{inner}, &badStringer{inner}, &badFormatter{inner},
				[]any{inner}, struct{ Cause any }{inner})
		}
	}
	return values
}

func TestWhateverBillingPanicsWithIsAGapThatPrints(t *testing.T) {
	for _, value := range awkwardValues(3) {
		printedGaps(t, func(_, _ time.Time) (parking.Cents, error) { panic(value) })
	}
}

func TestWhateverErrorBillingReturnsIsAGapThatPrintsAndWrapsIt(t *testing.T) {
	for i, value := range awkwardValues(3) {
		if cause, isError := value.(error); isError {
			for _, gap := range printedGaps(t, func(_, _ time.Time) (parking.Cents, error) { return 0, cause }) {
				if !errors.Is(gap, cause) {
					t.Errorf("the gap doesn't wrap value %d", i)
				}
			}
		}
	}
}

// A formatted error says more to fmt than to Error.
type formatted struct{ error }

func (formatted) Format(out fmt.State, _ rune) { fmt.Fprint(out, "no rate (code 7)") }

func TestAGapShowsAnErrorAsFmtWould(t *testing.T) {
	for cause, want := range map[error]string{
		formatted{errDown}: "no rate (code 7)", (*fs.PathError)(nil): "<nil>",
		selfPanic{}: "a parking_test.selfPanic that can't be printed",
	} {
		wantEqual(t, printedGaps(t, answer(0, cause))[0].Error(), "parking: the quote failed: "+want)
	}
}

func TestAGapShowsAPanicThatCanBePrinted(t *testing.T) {
	for value, want := range map[any]string{
		"no rate": "no rate", errDown: "billing is down", time.Hour: "1h0m0s", struct{ code int }{7}: "{7}",
	} {
		gap := printedGaps(t, func(_, _ time.Time) (parking.Cents, error) { panic(value) })[0]
		if gap.Error() != "parking: the quote failed: the fee function panicked: "+want {
			t.Error(gap)
		}
	}
}

func TestAGapKeepsTheWordsOfAnErrorThatIsReused(t *testing.T) {
	reused := &reusedError{}
	report := probe(t, hours(12, 14), func(entry, exit time.Time) (parking.Cents, error) {
		reused.message = fmt.Sprintf("no rate for %d-%d", entry.Hour(), exit.Hour())
		return 0, reused
	})
	for range 2 {
		for _, stay := range [][2]int{{12, 13}, {12, 14}, {13, 14}} {
			_, err := report.Fee(at(stay[0]), at(stay[1]))
			wantEqual(t, err.Error(), fmt.Sprintf("parking: the quote failed: no rate for %d-%d", stay[0], stay[1]))
			wantError(t, err, reused)
		}
		bands := table(t, report)
		wantEqual(t, len(bands), 1)
		_, err := bands[0].Fee()
		wantEqual(t, err.Error(), "parking: the quote failed: no rate for 12-13")
		wantError(t, err, reused)
		reused.message = "all is well"
	}
}

func TestAGapWhoseErrorIsANilPointerCanBeTested(t *testing.T) {
	_, err := probe(t, hours(12, 14), answer(0, (*fs.PathError)(nil))).Fee(at(12), at(13))
	wantError(t, err, parking.ErrGap)
	wantEqual(t, errors.Is(err, parking.ErrNotProbed), false)
	wantEqual(t, errors.Is(err, parking.ErrClosed), false)
}

func TestAGapWasProbedEvenIfBillingSaysItWasNot(t *testing.T) {
	report := probe(t, hours(12, 14), probe(t, hours(12, 13), tariffA).Fee)
	wantPrice(t, report, 12, 13, "4.00")
	_, err := report.Fee(at(12), at(14))
	wantError(t, err, parking.ErrGap)
	wantEqual(t, errors.Is(err, parking.ErrNotProbed), false)
}
