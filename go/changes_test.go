package parking_test

import (
	"errors"
	"testing"
	"time"

	"parking"
)

func TestChangesAreMergedIntoBands(t *testing.T) {
	wantChanges(t, compare(t, hours(12, 15), tariffA, byHours(400, 800, 1300)),
		"in 12-13, out 14-15, for 2-2: 9.00 to 8.00", "in 12-12, out 15-15, for 3-3: 7.00 to 13.00")
	wantChanges(t, compareReports(t, probe(t, hours(12, 15), tariffA), probe(t, inNewYork(t), byHours(400, 900, 1300))),
		"in 7-7, out 10-10, for 3-3: 7.00 to 13.00")
}

func TestAChangedGapHasItsOwnReportsError(t *testing.T) {
	failing := except(tariffA, 12, 15, 0, errDown)
	c := compare(t, hours(12, 15), tariffA, failing)
	wantChanges(t, c, "in 12-12, out 15-15, for 3-3: 7.00 to parking: the quote failed: billing is down")
	_, err := changes(t, c)[0].New.Fee()
	wantError(t, err, parking.ErrGap)
	wantError(t, err, errDown)

	wantChanges(t, compare(t, hours(12, 15), failing, tariffA),
		"in 12-12, out 15-15, for 3-3: parking: the quote failed: billing is down to 7.00")
	wantChanges(t, compare(t, hours(12, 15), failing, except(tariffA, 12, 15, 0, errors.New("no rate"))))
}

func TestTheOldTableWithTheChangesIsTheNewTable(t *testing.T) {
	for seed := range uint64(50) {
		older, newer := probe(t, hours(0, 10), randomGarage(seed)), probe(t, hours(0, 10), randomGarage(seed+7))
		priceIn := func(bands []parking.Band, entry, exit time.Time) (found string) {
			for _, band := range bands {
				if covers(band, entry, exit) {
					found = price(band.Fee()) // The last one wins.
				}
			}
			return found
		}

		patched, newTable := table(t, older), table(t, newer)
		for _, change := range changes(t, compareReports(t, older, newer)) {
			patched = append(patched, change.New)
		}
		eachStay(10, func(entry, exit time.Time) {
			wantEqual(t, priceIn(patched, entry, exit), priceIn(newTable, entry, exit))
		})
	}
}
