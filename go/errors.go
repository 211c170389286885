package parking

// #include "lib/parking.h"
import "C"

import (
	"cmp"
	"context"
	"errors"
	"fmt"
)

var (
	// ErrBadGrid is wrapped in the error for a Grid that can't be probed.
	ErrBadGrid = errors.New("parking: bad grid")

	// ErrMismatch is wrapped in the error for two reports that can't be compared.
	ErrMismatch = errors.New("parking: the reports don't match")

	// ErrOverflow means that an oddity's saving doesn't fit in Cents. Compare wraps it for a rise or a
	// cut that doesn't. Only negative fees can cause it.
	ErrOverflow = errors.New("parking: a saving doesn't fit in 64 bits")

	// ErrNotProbed is the answer for a stay that's between grid points, outside the grid, longer
	// than the grid's LongestStay, or that doesn't end after it begins.
	ErrNotProbed = errors.New("parking: that stay wasn't probed")

	// ErrGap is the answer for a stay whose quote failed. That answer has the words of the fee
	// function's own error, as they were at the time. It also matches that error, for errors.Is and
	// errors.As, but never another of this package's.
	ErrGap = errors.New("parking: the quote failed")

	// ErrClosed is the answer of a report or a comparison that has been closed, and of a comparison
	// of such a report.
	ErrClosed = errors.New("parking: the report is closed")

	// ErrNoReport is the answer of a Band, a Group or a Comparison that didn't come from a report,
	// such as one that was decoded from JSON.
	ErrNoReport = errors.New("parking: that value didn't come from a report")
)

// ownErrors has each of the errors above. A gap matches just ErrGap of these, whatever billing returned.
var ownErrors = []error{ErrBadGrid, ErrClosed, ErrGap, ErrMismatch, ErrNoReport, ErrNotProbed, ErrOverflow}

func badGrid(why string) error { return fmt.Errorf("%w: %s", ErrBadGrid, why) }

// gridError says why the library refused these settings.
func gridError(settings C.parking_Settings, problem *C.parking_Problem) error {
	switch problem.kind {
	case C.parking_Problem_step_not_positive:
		return badGrid("Step has to be positive")
	case C.parking_Problem_no_stays:
		return badGrid("End-Start and LongestStay have to be at least one Step")
	case C.parking_Problem_too_wide:
		return badGrid("Start and End are too far apart")
	case C.parking_Problem_negative_leg:
		return badGrid("ShortestLeg can't be negative")
	case C.parking_Problem_negative_limit:
		return badGrid("MostStays can't be negative")
	case C.parking_Problem_negative_retries:
		return badGrid("Retries can't be negative")
	case C.parking_Problem_too_many_stays:
		stays := "too many stays to count"
		if count := payload[C.parking_IntOrNone](&problem.anon0); count.is_some {
			stays = fmt.Sprint(count.value, " stays")
		}
		return badGrid(fmt.Sprintf(
			"it has %s, and the limit (MostStays) is %d; a longer Step or a shorter LongestStay makes fewer",
			stays, settings.most_stays))
	}
	panic(fmt.Sprint("parking: unknown problem ", problem.kind))
}

// A changeOverflow is an ErrOverflow that isn't about a saving.
type changeOverflow struct{}

func (changeOverflow) Error() string { return "parking: a rise or a cut doesn't fit in 64 bits" }
func (changeOverflow) Unwrap() error { return ErrOverflow }

var mismatches = map[C.parking_Mismatch]string{
	C.parking_Mismatch_start:        "they have different starts (Start)",
	C.parking_Mismatch_step:         "they have different steps (Step)",
	C.parking_Mismatch_end:          "they have different ends (End)",
	C.parking_Mismatch_longest_stay: "they have different longest stays (LongestStay)",
	C.parking_Mismatch_shortest_leg: "they have different shortest legs (ShortestLeg)",
}

// searchError says why the search of a probe or a comparison failed.
func searchError(ctx context.Context, problem *C.parking_Problem) error {
	switch problem.kind {
	case C.parking_Problem_mismatch:
		return fmt.Errorf("%w: %s", ErrMismatch, mismatches[*payload[C.parking_Mismatch](&problem.anon0)])
	case C.parking_Problem_change_too_large:
		return cmp.Or[error](ctx.Err(), changeOverflow{})
	case C.parking_Problem_saving_too_large:
		return cmp.Or(ctx.Err(), ErrOverflow)
	case C.parking_Problem_stopped:
		return ctx.Err()
	}
	panic(fmt.Sprint("parking: unknown problem ", problem.kind))
}
