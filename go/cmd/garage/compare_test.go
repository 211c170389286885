package main

import (
	"errors"
	"strings"
	"testing"
	"time"

	"parking"
)

func comparisonOutput(t *testing.T, grid parking.Grid) string {
	t.Helper()
	var out strings.Builder
	if err := runComparison(&out, grid); err != nil {
		t.Fatal(err)
	}
	return out.String()
}

func TestEarlierRatesMendSomeOdditiesAndMakeMore(t *testing.T) {
	wantParts(t, comparisonOutput(t, day(15*time.Minute, time.Hour)),
		"Stays: 12 dearer, 330 cheaper, 4260 the same, 0 newly failed, 0 newly quoted, 54 failed in both\n",
		"Largest rise: 2.00 on Jan 6 17:00 - Jan 6 17:30, from 4.00 to 6.00\n",
		"Largest cut: 18.00 on Jan 6 17:00 - Jan 6 22:15, from 24.00 to 6.00\n",
		"Jan 6 17:00 - Jan 6 17:45  Jan 6 17:30 - Jan 6 18:45  0h30 - 1h00  4.00     6.00\n",
		"new: 378\nThe first is reentering on Jan 6 05:45 - Jan 6 11:00\nOld saving: none\nNew saving: 9.00\n",
		"larger: 222\nThe first is reentering on Jan 6 16:00 - Jan 6 19:15\nOld saving: 2.00\n", "New saving: 6.00\n",
		"unsure: 0\n\n",
		"smaller: 0\n\n",
		"mended: 314\nThe first is reentering on Jan 6 17:00 - Jan 6 22:15\nOld saving: 14.00\n", "New saving: none\n",
		"unchanged: 466\n")
}

func TestTheNightHasNoChanges(t *testing.T) {
	wantParts(t, comparisonOutput(t, parking.Grid{Start: start, End: start.Add(2 * time.Hour), Step: time.Hour}),
		"0 cheaper, 3 the same", "Largest rise: none\nLargest cut: none\n", "new fee\n\nOddities that are new: 0\n")
}

func TestAReportIsTheSameAsItself(t *testing.T) {
	report, err := parking.Probe(t.Context(), day(15*time.Minute, time.Hour), fee)
	if err != nil {
		t.Fatal(err)
	}
	defer report.Close()
	c, err := parking.Compare(t.Context(), report, report)
	if err != nil {
		t.Fatal(err)
	}
	defer c.Close()
	if table, err := c.Table(); len(table) != 0 || err != nil {
		t.Error(table, err)
	}
	if c.LargestRise != nil || c.LargestCut != nil || c.Verdicts != [...]int{parking.Unchanged: 1002} {
		t.Error(c.LargestRise, c.LargestCut, c.Verdicts)
	}
}

func TestAComparisonThatIsCutOffIsAnError(t *testing.T) {
	grid := day(6*time.Hour, 0)
	size := len(comparisonOutput(t, grid))
	for room := range size {
		if err := runComparison(&disk{room}, grid); !errors.Is(err, errFull) {
			t.Fatalf("with room for %d of %d bytes, the error is %v", room, size, err)
		}
	}
}
