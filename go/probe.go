// Package parking questions a garage's fee function, to rebuild its price table and to find stays
// where leaving later, or leaving and reentering, costs less. It also compares a changed tariff with
// the old one.
package parking

// #include "lib/parking.h"
// extern bool parking_go_is_set(void *);
import "C"

import (
	"context"
	"errors"
	"fmt"
	"time"
	"unsafe"
)

// Cents is an amount of money.
type Cents int64

// String writes 1250 as 12.50.
func (c Cents) String() string {
	sign, size := "", uint64(c)
	if c < 0 {
		sign, size = "-", -size
	}
	return fmt.Sprintf("%s%d.%02d", sign, size/100, size%100)
}

// A FeeFunc quotes the fee for one stay. If it returns an error or panics, that try has failed.
// A stay whose tries all fail is a gap, with the error of the last.
type FeeFunc func(entry, exit time.Time) (Cents, error)

// A Grid chooses the times that are probed, which are Start, Start+Step and so on, up to End.
// Start, Step and ShortestLeg have to be whole seconds. Every time that the library gives out is in
// Start's location.
type Grid struct {
	Start, End time.Time
	Step       time.Duration

	// Stays longer than LongestStay aren't probed. Zero means that all are.
	LongestStay time.Duration

	// A stay isn't split into legs shorter than ShortestLeg. Set it above the grace period to see
	// past the driver who reenters each time that's about to end.
	ShortestLeg time.Duration

	// A grid with more stays to quote than MostStays is refused. Zero means 10,000,000.
	MostStays int

	// A failed quote is tried again at once, up to Retries more times. Billing is never asked for
	// more than MostStays quotes in all, so retries end once they've used what that leaves over
	// after one quote for each stay. Report.GapsShortOfRetries says whether that happened to any gap.
	Retries int
}

func (g Grid) settings() (C.parking_Settings, error) {
	// The grid is on the wall clock. Round(0) drops the monotonic reading that time.Now adds, which
	// Sub and Equal would use instead.
	g.Start, g.End = g.Start.Round(0), g.End.Round(0)
	width := g.End.Sub(g.Start)
	switch {
	case g.Start.Nanosecond() != 0 || g.Step%time.Second != 0 || g.ShortestLeg%time.Second != 0:
		return C.parking_Settings{}, badGrid("Start, Step and ShortestLeg have to be whole seconds")
	case !g.Start.Add(width).Equal(g.End):
		return C.parking_Settings{}, badGrid("Start and End are too far apart for a time.Duration")
	}
	if g.LongestStay == 0 {
		g.LongestStay = width
	}
	if g.MostStays == 0 {
		g.MostStays = C.parking_default_most_stays
	}
	return C.parking_Settings{
		start:        C.int64_t(g.Start.Unix()),
		end:          C.int64_t(g.End.Unix()),
		step:         C.int64_t(g.Step / time.Second),
		longest_stay: C.int64_t(g.LongestStay / time.Second),
		shortest_leg: C.int64_t(g.ShortestLeg / time.Second),
		most_stays:   C.int64_t(g.MostStays),
		retries:      C.int64_t(g.Retries),
	}, nil
}

// Probe calls fee for each stay on the grid and for each retry, one call at a time, and works out a
// report from the answers. If ctx is done before the report is, Probe returns ctx's error and no
// report. That takes at most about a second, once any call of fee that's under way has returned.
//
// Each call of fee is an ordinary one, on the goroutine that called Probe.
func Probe(ctx context.Context, grid Grid, fee FeeFunc) (*Report, error) {
	if ctx == nil {
		return nil, errors.New("parking: there's no context")
	}
	if fee == nil {
		return nil, errors.New("parking: there's no fee function")
	}
	settings, err := grid.settings()
	if err != nil {
		return nil, err
	}

	report := &Report{location: grid.Start.Location()}
	report.memory, err = build(ctx, func(heap *C.parking_Heap) error {
		survey, err := beginProbe(heap, settings)
		if err != nil {
			return err
		}
		billing := prober{ctx: ctx, fee: fee, location: report.location}
		gaps, err := billing.answerAll(heap, survey)
		if err != nil {
			return err
		}
		report.gaps = &gaps
		report.handle, err = finishProbe(ctx, heap, survey)
		return err
	})
	if err != nil {
		return nil, err
	}
	return report, nil
}

func beginProbe(heap *C.parking_Heap, settings C.parking_Settings) (*C.parking_Survey, error) {
	var result C.parking_SurveyOrProblem
	err := attempt(func() C.parking_TryStatus { return C.parking_try_begin_probe(heap, &settings, &result) })
	if err != nil {
		return nil, err
	}
	if result.kind != C.parking_SurveyOrProblem_ok {
		return nil, gridError(settings, payload[C.parking_Problem](&result.anon0))
	}
	return payload[C.parking_Survey](&result.anon0), nil
}

func finishProbe(ctx context.Context, heap *C.parking_Heap, survey *C.parking_Survey) (*C.parking_Report, error) {
	var result C.parking_ReportOrProblem
	err := attemptUntilDone(ctx, func(isDone unsafe.Pointer) C.parking_TryStatus {
		isSet := C.parking_finish_probe_should_stop(C.parking_go_is_set)
		return C.parking_try_finish_probe(heap, C.parking_SurveyTaken{survey}, isSet, isDone, &result)
	})
	if err != nil {
		return nil, err
	}
	if result.kind != C.parking_ReportOrProblem_ok {
		return nil, searchError(ctx, payload[C.parking_Problem](&result.anon0))
	}
	return payload[C.parking_Report](&result.anon0), nil
}
