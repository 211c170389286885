package parking

// #include "lib/parking.h"
// extern bool parking_go_is_set(void *);
import "C"

import (
	"context"
	"errors"
	"time"
	"unsafe"
)

// A Comparison says what changed from an old report to a new one. Its times are all in the new
// report's location. Its methods need both reports to be open, and its fields don't. Any number of
// goroutines may use it at once. A copy is the same comparison, so closing either closes both.
type Comparison struct {
	Stays StayCounts

	// These are nil if there's none. Ties go to the shorter stay, and then to the earlier one.
	LargestRise, LargestCut *FeeChange

	// Verdicts counts the oddities that have each Verdict, as in Verdicts[Mended].
	Verdicts [Unchanged + 1]int

	older, newer Report // copies, since the caller can assign over its own
	handle       *C.parking_Comparison
	memory       *memory
}

// StayCounts counts each probed stay once. The first three were quoted in both reports.
type StayCounts struct {
	Dearer, Cheaper, Same                  int
	NewlyFailed, NewlyQuoted, FailedInBoth int
}

// A FeeChange is a rise or a cut on a stay that was quoted in both reports. Size is positive either
// way.
type FeeChange struct {
	Entry, Exit    time.Time
	Old, New, Size Cents
}

// Compare compares an old report with a new one, without calling a fee function or changing either.
// They have to be open, and to have the same stays and the same shortest leg in whole steps, or the
// error is ErrClosed or ErrMismatch. If ctx is done before the comparison is, Compare returns ctx's
// error and no result, within about a second.
func Compare(ctx context.Context, older, newer *Report) (*Comparison, error) {
	if ctx == nil {
		return nil, errors.New("parking: there's no context")
	}
	if older == nil || newer == nil {
		return nil, errors.New("parking: there's no report to compare")
	}
	return whileOpen([]*memory{older.memory, newer.memory}, func() (*Comparison, error) {
		return compare(ctx, *older, *newer)
	})
}

func compare(ctx context.Context, older, newer Report) (*Comparison, error) {
	c := &Comparison{older: older, newer: newer}
	var err error
	c.memory, err = build(ctx, func(heap *C.parking_Heap) error { return c.fill(ctx, heap) })
	if err != nil {
		return nil, err
	}
	return c, nil
}

// fill compares c's two reports in this heap, and sets its handle and its counts.
func (c *Comparison) fill(ctx context.Context, heap *C.parking_Heap) error {
	var result C.parking_ComparisonOrProblem
	err := attemptUntilDone(ctx, func(isDone unsafe.Pointer) C.parking_TryStatus {
		isSet := C.parking_compare_should_stop(C.parking_go_is_set)
		return C.parking_try_compare(heap, c.older.handle, c.newer.handle, isSet, isDone, &result)
	})
	if err != nil {
		return err
	}
	if result.kind != C.parking_ComparisonOrProblem_ok {
		return searchError(ctx, payload[C.parking_Problem](&result.anon0))
	}
	c.handle = payload[C.parking_Comparison](&result.anon0)

	var summary C.parking_Summary
	err = attempt(func() C.parking_TryStatus {
		return C.parking_try_Comparison_summary(heap, c.handle, &summary)
	})
	if err != nil {
		return err
	}
	c.setSummary(&summary)
	return nil
}

func (c *Comparison) setSummary(raw *C.parking_Summary) {
	c.Stays = StayCounts{
		Dearer:       int(raw.stays.dearer),
		Cheaper:      int(raw.stays.cheaper),
		Same:         int(raw.stays.same),
		NewlyFailed:  int(raw.stays.newly_failed),
		NewlyQuoted:  int(raw.stays.newly_quoted),
		FailedInBoth: int(raw.stays.failed_in_both),
	}
	c.LargestRise, c.LargestCut = c.feeChange(raw.largest_rise), c.feeChange(raw.largest_cut)
	for verdict, count := range raw.verdicts.data {
		c.Verdicts[verdict] = int(count)
	}
}

func (c *Comparison) feeChange(raw C.parking_FeeChangeOrNone) *FeeChange {
	if !raw.is_some {
		return nil
	}
	return &FeeChange{
		Entry: c.newer.time(raw.value.entry),
		Exit:  c.newer.time(raw.value.exit),
		Old:   Cents(raw.value.older),
		New:   Cents(raw.value.newer),
		Size:  Cents(raw.value.size),
	}
}

// Close frees the comparison's memory, and leaves its reports open. Closing it again does nothing.
func (c *Comparison) Close() { c.memory.free() }

func (c *Comparison) needs() []*memory {
	return []*memory{c.memory, c.older.memory, c.newer.memory}
}
