package parking_test

import (
	"context"
	"errors"
	"fmt"
	"math"
	"testing"
	"time"

	"parking"
)

func feeChange(entry, exit int, older, newer, size parking.Cents) *parking.FeeChange {
	return &parking.FeeChange{Entry: at(entry), Exit: at(exit), Old: older, New: newer, Size: size}
}

func TestARiseAndTwoCuts(t *testing.T) {
	c := compare(t, hours(12, 15), tariffA, byHours(400, 800, 1300))
	wantEqual(t, c.Stays, parking.StayCounts{Dearer: 1, Cheaper: 2, Same: 3})
	wantEqual(t, c.LargestRise, feeChange(12, 15, 700, 1300, 600))
	wantEqual(t, c.LargestCut, feeChange(12, 14, 900, 800, 100))
}

func TestRisesWithNoCut(t *testing.T) {
	c := compare(t, hours(12, 15), tariffA, byHours(400, 1000, 900))
	wantEqual(t, c.Stays, parking.StayCounts{Dearer: 3, Same: 3})
	wantEqual(t, c.LargestRise, feeChange(12, 15, 700, 900, 200))
	wantEqual(t, c.LargestCut, nil)
}

func TestAQuoteThatFailsInOneReportIsNoRiseOrCut(t *testing.T) {
	failing := except(tariffA, 12, 15, 0, errDown)
	for want, c := range map[parking.StayCounts]*parking.Comparison{
		{Same: 5, NewlyFailed: 1}:  compare(t, hours(12, 15), tariffA, failing),
		{Same: 5, NewlyQuoted: 1}:  compare(t, hours(12, 15), failing, tariffA),
		{Same: 5, FailedInBoth: 1}: compare(t, hours(12, 15), failing, failing),
	} {
		wantEqual(t, c.Stays, want)
		wantEqual(t, c.LargestRise, nil)
		wantEqual(t, c.LargestCut, nil)
	}
}

func TestTheSameStaysMatchAndAreShownInTheNewZone(t *testing.T) {
	c := compareReports(t, probe(t, hours(12, 15), tariffA), probe(t, inNewYork(t), byHours(400, 800, 1300)))
	wantEqual(t, c.Stays, parking.StayCounts{Dearer: 1, Cheaper: 2, Same: 3})
	wantEqual(t, c.LargestRise.Entry.Format("15:04 MST"), "07:00 EST")
	wantEqual(t, c.LargestCut.Exit.Format("15:04 MST"), "09:00 EST")
}

func TestOtherStaysOrLegsAreRefused(t *testing.T) {
	usual := probe(t, hours(12, 15), tariffA)
	for what, change := range map[string]func(*parking.Grid){
		"starts (Start)":              func(g *parking.Grid) { g.Start = at(13) },
		"steps (Step)":                func(g *parking.Grid) { g.Step = 30 * time.Minute },
		"ends (End)":                  func(g *parking.Grid) { g.End = at(14) },
		"longest stays (LongestStay)": func(g *parking.Grid) { g.LongestStay = 2 * time.Hour },
		"shortest legs (ShortestLeg)": func(g *parking.Grid) { g.ShortestLeg = 61 * time.Minute },
	} {
		grid := hours(12, 15)
		change(&grid)
		err := refusal(t, t.Context(), usual, probe(t, grid, tariffA))
		wantError(t, err, parking.ErrMismatch)
		wantEqual(t, err.Error(), "parking: the reports don't match: they have different "+what)
	}
}

func TestARiseOrACutDoesNotWrap(t *testing.T) {
	free, dearest := probe(t, hours(12, 13), byHours(0)), probe(t, hours(12, 13), byHours(math.MaxInt64))
	wantEqual(t, compareReports(t, free, dearest).LargestRise, feeChange(12, 13, 0, math.MaxInt64, math.MaxInt64))

	negative := probe(t, hours(12, 13), byHours(-1))
	wantError(t, refusal(t, t.Context(), negative, dearest), parking.ErrOverflow)
	err := refusal(t, t.Context(), dearest, negative)
	wantError(t, err, parking.ErrOverflow)
	wantEqual(t, fmt.Sprint(err), "parking: a rise or a cut doesn't fit in 64 bits")
}

func TestAClosedOrMissingReportIsRefused(t *testing.T) {
	open, closed := probe(t, hours(12, 13), tariffA), probe(t, hours(12, 13), tariffA)
	closed.Close()
	wantError(t, refusal(t, t.Context(), open, closed), parking.ErrClosed)
	wantError(t, refusal(t, t.Context(), closed, open), parking.ErrClosed)
	refusal(t, t.Context(), nil, open)
	refusal(t, t.Context(), open, nil)
	refusal(t, nil, open, open)
}

func TestACancelBeforeComparingGivesNoResult(t *testing.T) {
	ctx, cancel := context.WithCancel(t.Context())
	cancel()
	dearest := probe(t, hours(12, 13), byHours(math.MaxInt64))
	for _, fee := range []parking.Cents{0, -1} { // The second would overflow.
		wantEqual(t, refusal(t, ctx, probe(t, hours(12, 13), byHours(fee)), dearest), context.Canceled)
	}
	if err := refusal(t, ctx, dearest, probe(t, hours(12, 15), tariffA)); !errors.Is(err, parking.ErrMismatch) {
		t.Error("a mismatch comes first:", err)
	}
}

func TestAClosedReportComesBeforeAMismatchAndThatBeforeACancel(t *testing.T) {
	ctx, cancel := context.WithCancel(t.Context())
	cancel()
	usual, shorter := probe(t, hours(12, 15), tariffA), probe(t, hours(12, 14), tariffA)
	err := refusal(t, ctx, usual, shorter)
	wantError(t, err, parking.ErrMismatch)
	wantEqual(t, err.Error(), "parking: the reports don't match: they have different ends (End)")

	shorter.Close()
	wantEqual(t, refusal(t, ctx, usual, shorter), parking.ErrClosed)
	wantEqual(t, refusal(t, ctx, shorter, usual), parking.ErrClosed)
}
