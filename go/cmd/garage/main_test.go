package main

import (
	"cmp"
	"errors"
	"regexp"
	"slices"
	"strings"
	"testing"
	"time"

	"parking"
)

var start = time.Date(2027, 1, 6, 0, 0, 0, 0, time.UTC)

func day(step, shortestLeg time.Duration) parking.Grid {
	return parking.Grid{Start: start, End: start.Add(24 * time.Hour), Step: step, ShortestLeg: shortestLeg}
}

func output(t *testing.T, grid parking.Grid) string {
	t.Helper()
	var out strings.Builder
	if err := run(&out, grid); err != nil {
		t.Fatal(err)
	}
	return out.String()
}

func wantParts(t *testing.T, text string, parts ...string) {
	t.Helper()
	rest := text
	for _, part := range parts {
		var found bool
		if _, rest, found = strings.Cut(rest, part); !found {
			t.Fatalf("%q is missing or out of order in:\n%s", part, text)
		}
	}
}

func TestTheGracePeriodIsWorst(t *testing.T) {
	wantParts(t, output(t, day(15*time.Minute, 0)),
		"Jan 6 03:00 - Jan 6 03:45  0h15 - 3h45    GAP (parking: the quote failed: the rate table is locked)\n",
		"Jan 6 18:00 - Jan 6 23:30  Jan 6 18:30 - Jan 7 00:00  0h30 - 6h00    6.00\n",
		"worst first: 2\n",
		"Up to 24.00 saved by reentering, where the best value is a fee of 0.00",
		"Up to 13.00 saved by leaving later, where the best value is a fee of 11.00")
}

func TestLongerLegsShowTheEveningRate(t *testing.T) {
	wantParts(t, output(t, day(15*time.Minute, time.Hour)), `
Up to 14.00 saved by reentering, where the best value is a fee of 6.00 (stays affected: 289)
  Jan 6 17:00 - Jan 6 22:15 costs 24.00, but
    Jan 6 17:00 - Jan 6 18:00 costs 4.00
    Jan 6 18:00 - Jan 6 22:15 costs 6.00
`)
}

func TestRetriesOfQuotesThatAlwaysFailChangeNothing(t *testing.T) {
	grid := day(15*time.Minute, time.Hour)
	usual := output(t, grid)
	grid.Retries = 2
	quotes := 0
	report, err := parking.Probe(t.Context(), grid, func(entry, exit time.Time) (parking.Cents, error) {
		quotes++
		return fee(entry, exit)
	})
	if err != nil {
		t.Fatal(err)
	}
	defer report.Close()
	table, tableErr := report.Table()
	groups, groupsErr := report.Groups()
	if err := cmp.Or(tableErr, groupsErr); quotes != 4764 || len(table) != 17 || len(groups) != 7 || err != nil {
		t.Errorf("got %d quotes, %d bands, %d groups and the error %v", quotes, len(table), len(groups), err)
	}
	if retried := output(t, grid); retried != usual {
		t.Errorf("got:\n%s\nwant:\n%s", retried, usual)
	}
}

func TestTimesKeepTheirSeconds(t *testing.T) {
	wantParts(t, output(t, day(450*time.Second, 0)),
		"Jan 6 00:00:00 - Jan 6 02:45:00  Jan 6 00:07:30 - Jan 6 02:52:30  7m30s - 0h15")
}

var printedTime = regexp.MustCompile(`(\w{3} \d+)( \d{4})? (\d\d:\d\d)(:\d\d)?`)

// readTimes reads times as a person would: in the grid's first year and on the minute, unless the
// text says otherwise.
func readTimes(t *testing.T, text string) (found []time.Time) {
	t.Helper()
	for _, part := range printedTime.FindAllStringSubmatch(text, -1) {
		full := part[1] + cmp.Or(part[2], " 2027") + " " + part[3] + cmp.Or(part[4], ":00")
		read, err := time.Parse("Jan 2 2006 15:04:05", full)
		if err != nil {
			t.Fatal(err)
		}
		found = append(found, read)
	}
	return found
}

// reportedTimes returns the times of the table and of each group's worst oddity.
func reportedTimes(t *testing.T, grid parking.Grid) (found []time.Time) {
	t.Helper()
	report, err := parking.Probe(t.Context(), grid, fee)
	if err != nil {
		t.Fatal(err)
	}
	defer report.Close()
	table, tableErr := report.Table()
	groups, groupsErr := report.Groups()
	if err := cmp.Or(tableErr, groupsErr); err != nil {
		t.Fatal(err)
	}
	for _, band := range table {
		found = append(found, band.FirstEntry, band.LastEntry, band.FirstExit, band.LastExit)
	}
	for _, group := range groups {
		for _, stay := range append([]parking.Stay{group.Worst.Stay}, group.Worst.Instead...) {
			found = append(found, stay.Entry, stay.Exit)
		}
	}
	return found
}

func TestEveryPrintedTimeIsTheReportsTime(t *testing.T) {
	// The steps run from a second to over a year.
	for step := time.Second; step < 30_000*time.Hour; step *= 3 {
		for _, step := range []time.Duration{step, step.Truncate(time.Minute) + time.Minute} {
			grid := parking.Grid{Start: start, End: start.Add(20 * step), Step: step}
			if !slices.EqualFunc(readTimes(t, output(t, grid)), reportedTimes(t, grid), time.Time.Equal) {
				t.Errorf("with a step of %v, the printed times aren't the report's", step)
			}
		}
	}
}

var errFull = errors.New("the disk is full")

// A disk takes this many more bytes.
type disk struct{ room int }

func (d *disk) Write(data []byte) (int, error) {
	written := min(len(data), d.room)
	d.room -= written
	if written < len(data) {
		return written, errFull
	}
	return written, nil
}

func TestAReportThatIsCutOffIsAnError(t *testing.T) {
	grid := day(3*time.Hour, 0)
	size := len(output(t, grid))
	for room := range size {
		if err := run(&disk{room}, grid); !errors.Is(err, errFull) {
			t.Fatalf("with room for %d of %d bytes, the error is %v", room, size, err)
		}
	}
	if err := run(&disk{size}, grid); err != nil {
		t.Error(err)
	}
}
