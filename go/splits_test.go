package parking_test

import (
	"testing"
	"time"

	"parking"
)

func TestCheapestSplit(t *testing.T) {
	grid := hours(12, 23)
	report := probe(t, grid, eveningRate)
	wantSplit(t, report, stay(15, 18, 900), stay(18, 23, 500))
	wantSplit(t, report, stay(12, 17, 1500))

	grid.ShortestLeg = 2 * time.Hour
	wantSplit(t, probe(t, grid, eveningRate), stay(17, 19, 600), stay(19, 23, 500))
}

func TestNoSplitCrossesAGap(t *testing.T) {
	report := probe(t, hours(0, 3), func(entry, exit time.Time) (parking.Cents, error) {
		if exit.Hour() == 2 {
			return 0, errDown
		}
		return hourly(entry, exit)
	})
	wantSplit(t, report, stay(0, 3, 900))
	_, err := report.CheapestSplit(at(0), at(2))
	wantError(t, err, parking.ErrGap)
	wantError(t, err, errDown)
}

func TestAStayThatIsAGapHasASplitButNoOddity(t *testing.T) {
	report := probe(t, hours(0, 3), func(entry, exit time.Time) (parking.Cents, error) {
		if entry.Hour() == 0 && exit.Hour() == 2 {
			return 9900, errDown
		}
		return hourly(entry, exit)
	})
	wantSplit(t, report, stay(0, 1, 300), stay(1, 2, 300))
	if found := groups(t, report); len(found) != 0 {
		t.Error("a gap made an oddity:", found)
	}
}
