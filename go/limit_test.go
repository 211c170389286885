package parking_test

import (
	"context"
	"regexp"
	"slices"
	"strings"
	"testing"
	"time"

	"parking"
)

// wantRefusal checks that a grid is refused before any quote, and returns the message.
func wantRefusal(t *testing.T, grid parking.Grid) string {
	t.Helper()
	ctx, cancel := context.WithCancel(t.Context())
	defer cancel()
	report, err := parking.Probe(ctx, grid, func(_, _ time.Time) (parking.Cents, error) {
		t.Errorf("billing was asked about %+v", grid)
		cancel() // Or the test could take all the memory.
		return 0, ctx.Err()
	})
	if report != nil || err == nil {
		t.Fatalf("%+v gave a report", grid)
	}
	wantError(t, err, parking.ErrBadGrid)
	return err.Error()
}

// wantTooMany checks that a grid is refused for its size, by a message with just these numbers.
func wantTooMany(t *testing.T, grid parking.Grid, numbers ...string) {
	t.Helper()
	text := wantRefusal(t, grid)
	if !slices.Equal(regexp.MustCompile(`-?\d+`).FindAllString(text, -1), numbers) ||
		!strings.Contains(text, "a longer Step or a shorter LongestStay makes fewer") {
		t.Errorf("got %q, want the numbers %v and the advice", text, numbers)
	}
}

func TestADayByTheSecondIsRefused(t *testing.T) {
	wantTooMany(t, fromMonday(24*time.Hour, time.Second), "3732523200", "10000000")
}
