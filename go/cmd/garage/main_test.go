package main

import (
	"strings"
	"testing"
	"time"

	"parking"
)

func output(t *testing.T, step, shortestLeg time.Duration) string {
	t.Helper()
	start := time.Date(2027, 1, 6, 0, 0, 0, 0, time.UTC)
	grid := parking.Grid{Start: start, End: start.Add(24 * time.Hour), Step: step, ShortestLeg: shortestLeg}
	var out strings.Builder
	if err := run(&out, grid); err != nil {
		t.Fatal(err)
	}
	return out.String()
}

func wantParts(t *testing.T, text string, parts ...string) {
	t.Helper()
	rest := text
	for _, part := range parts {
		var found bool
		if _, rest, found = strings.Cut(rest, part); !found {
			t.Fatalf("%q is missing or out of order in:\n%s", part, text)
		}
	}
}

func TestTheGracePeriodIsWorst(t *testing.T) {
	wantParts(t, output(t, 15*time.Minute, 0),
		"Jan 6 03:00 - Jan 6 03:45  0h15 - 3h45    GAP (parking: the quote failed: the rate table is locked)\n",
		"Jan 6 18:00 - Jan 6 23:30  Jan 6 18:30 - Jan 7 00:00  0h30 - 6h00    6.00\n",
		"worst first: 2\n",
		"Up to 24.00 saved by reentering, thanks to a fee of 0.00",
		"Up to 13.00 saved by leaving later, thanks to a fee of 11.00")
}

func TestLongerLegsShowTheEveningRate(t *testing.T) {
	wantParts(t, output(t, 15*time.Minute, time.Hour), `
Up to 14.00 saved by reentering, thanks to a fee of 6.00 (stays affected: 289)
  Jan 6 17:00 - Jan 6 22:15 costs 24.00, but
    Jan 6 17:00 - Jan 6 18:00 costs 4.00
    Jan 6 18:00 - Jan 6 22:15 costs 6.00
`)
}

func TestTimesKeepTheirSeconds(t *testing.T) {
	wantParts(t, output(t, 450*time.Second, 0),
		"Jan 6 00:00:00 - Jan 6 02:45:00  Jan 6 00:07:30 - Jan 6 02:52:30  7m30s - 0h15")
}
