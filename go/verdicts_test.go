package parking_test

import (
	"fmt"
	"slices"
	"testing"
	"time"

	"parking"
)

func TestOdditiesComeAndGo(t *testing.T) {
	wantVerdicts(t, compare(t, hours(12, 15), tariffA, byHours(400, 800, 1300)), 0,
		"new: reentering on 12-15, none to 1.00",
		"mended: leaving later on 12-14, 2.00 to none",
		"mended: reentering on 12-14, 1.00 to none",
		"mended: reentering on 13-15, 1.00 to none")
}

func TestOdditiesGrowAndShrink(t *testing.T) {
	wantVerdicts(t, compare(t, hours(12, 15), tariffA, byHours(400, 1000, 900)), 0,
		"larger: reentering on 12-14, 1.00 to 2.00",
		"larger: reentering on 13-15, 1.00 to 2.00",
		"smaller: leaving later on 12-14, 2.00 to 1.00")
}

func TestAnEqualSavingIsUnchangedWhateverItsFees(t *testing.T) {
	wantVerdicts(t, compare(t, hours(12, 15), tariffA, byHours(500, 1100, 900)), 3)
}

func TestAFailedQuoteNeitherMendsAnOddityNorMakesOne(t *testing.T) {
	failing := except(tariffA, 12, 15, 0, errDown)
	wantVerdicts(t, compare(t, hours(12, 15), tariffA, failing), 2, "unsure: leaving later on 12-14, 2.00 to none")
	wantVerdicts(t, compare(t, hours(12, 15), failing, tariffA), 2, "unsure: leaving later on 12-14, none to 2.00")
}

func TestAnyLaterExitBearsOnLeavingLater(t *testing.T) {
	usual := except(byHours(2000, 2000, 2000), 12, 13, 1000, nil)
	older := except(except(usual, 12, 14, 500, nil), 12, 15, 700, nil)
	newer := except(except(usual, 12, 14, 1200, nil), 12, 15, 0, errDown)
	wantVerdicts(t, compare(t, hours(12, 15), older, newer), 0, "unsure: leaving later on 12-13, 5.00 to none")

	older = except(older, 12, 15, 0, errDown)
	wantVerdicts(t, compare(t, hours(12, 15), older, newer), 0, "mended: leaving later on 12-13, 5.00 to none")
}

func TestOnlyAStayThatCouldBeALegBearsOnReentering(t *testing.T) {
	grid := hours(12, 16)
	grid.ShortestLeg = 2 * time.Hour
	older, newer := byHours(400, 400, 400, 1000), byHours(400, 400, 400, 800)
	wantVerdicts(t, compare(t, grid, older, except(newer, 12, 13, 0, errDown)), 0,
		"mended: reentering on 12-16, 2.00 to none")
	wantVerdicts(t, compare(t, grid, older, except(newer, 13, 15, 0, errDown)), 0,
		"unsure: reentering on 12-16, 2.00 to none")
}

func TestBothOdditiesAreShownWholeInTheNewZone(t *testing.T) {
	grid := inNewYork(t)
	c := compareReports(t, probe(t, hours(12, 15), tariffA), probe(t, grid, byHours(400, 1000, 900)))
	local := func(hour int) time.Time { return at(hour).In(grid.Start.Location()) }
	oddity := func(fee, later parking.Cents) *parking.Oddity {
		return &parking.Oddity{
			Stay:    parking.Stay{Entry: local(12), Exit: local(14), Fee: fee},
			Instead: []parking.Stay{{Entry: local(12), Exit: local(15), Fee: later}},
			Saving:  fee - later,
		}
	}
	wantEqual(t, changedOddities(t, c, parking.Smaller), []parking.OddityChange{
		{Kind: parking.LeaveLater, Entry: local(12), Exit: local(14), Old: oddity(900, 700), New: oddity(1000, 900)},
	})
}

func TestOnlyTheChangedVerdictsHaveLists(t *testing.T) {
	c := compare(t, hours(12, 15), tariffA, tariffA)
	for _, verdict := range []parking.Verdict{parking.Unchanged, -1, 6, 256} {
		if all, err := readOddities(c, verdict); all != nil || err == nil {
			t.Errorf("%v: got %v, %v", verdict, all, err)
		}
	}
}

func TestAListIsTheSameWhateverTheCallerDoesToItsCount(t *testing.T) {
	c := compare(t, hours(12, 15), byHours(400, 800, 1200), tariffA)
	for _, c.Verdicts[parking.New] = range []int{0, 99} {
		found, err := readOddities(c, parking.New)
		wantError(t, err, nil)
		var got []string
		for _, change := range found {
			got = append(got, fmt.Sprintf("%v on %d-%d", change.Kind, change.Entry.Hour(), change.Exit.Hour()))
		}
		wantEqual(t, got, []string{"leaving later on 12-14", "reentering on 12-14", "reentering on 13-15"})
	}
	_, err := readOddities(c, parking.Unchanged)
	wantEqual(t, fmt.Sprint(err), "parking: there's no list of oddities that are unchanged")
}

func TestComparingAsksNothingAndChangesNeitherReport(t *testing.T) {
	quotes := 0
	counted := func(fee parking.FeeFunc) parking.FeeFunc {
		return func(entry, exit time.Time) (parking.Cents, error) { quotes++; return fee(entry, exit) }
	}
	older, newer := probe(t, hours(0, 10), counted(randomGarage(3))), probe(t, hours(0, 10), counted(randomGarage(4)))
	contents := func() []any {
		return []any{quotes, table(t, older), table(t, newer), groups(t, older), groups(t, newer)}
	}
	before := contents()

	c := compareReports(t, older, newer)
	changes(t, c)
	for verdict := range parking.Unchanged {
		changedOddities(t, c, verdict)
	}
	c.Close()
	wantEqual(t, contents(), before)
}

func TestAComparisonIsClosedWithEitherReport(t *testing.T) {
	for closed := range 3 {
		older, newer := probe(t, hours(12, 15), tariffA), probe(t, hours(12, 15), byHours(400, 800, 1300))
		c := compareReports(t, older, newer)
		var errs []error
		for _, err := range c.Oddities(parking.Mended) {
			errs = append(errs, err)
			[]func(){older.Close, newer.Close, c.Close}[closed]()
		}
		if !slices.Equal(errs, []error{nil, parking.ErrClosed}) {
			t.Error("want an oddity and then ErrClosed, got", errs)
		}

		_, err := c.Table()
		wantError(t, err, parking.ErrClosed)
		_, err = readOddities(c, parking.Unsure) // It has none.
		wantError(t, err, parking.ErrClosed)
		wantEqual(t, c.Verdicts[parking.Mended], 3)
	}
}
