package parking_test

import (
	"errors"
	"fmt"
	"testing"
	"time"

	"parking"
)

func TestTableReproducesEveryQuote(t *testing.T) {
	for seed := range uint64(50) {
		fee := randomGarage(seed)
		bands := table(t, probe(t, hours(0, 10), fee))
		eachStay(10, func(entry, exit time.Time) {
			want, wantErr := fee(entry, exit)
			count := 0
			for _, band := range bands {
				if covers(band, entry, exit) {
					count++
					if got, err := band.Fee(); got != want || !errors.Is(err, wantErr) {
						t.Errorf("seed %d, %v to %v: got %v, %v", seed, entry, exit, got, err)
					}
				}
			}
			if count != 1 {
				t.Errorf("seed %d, %v to %v is in %d bands", seed, entry, exit, count)
			}
		})
	}
}

func TestGapsMergeAndShowTheFirstStaysError(t *testing.T) {
	report := probe(t, hours(0, 5), func(entry, exit time.Time) (parking.Cents, error) {
		if entry.Hour() < 2 {
			return 0, nil
		}
		return 0, fmt.Errorf("no rate from %d to %d", entry.Hour(), exit.Hour())
	})
	bands := table(t, report)
	if len(bands) != 2 {
		t.Fatalf("want a free band and a gap: %+v", bands)
	}
	_, err := bands[1].Fee()
	wantError(t, err, parking.ErrGap)
	if err.Error() != "parking: the quote failed: no rate from 2 to 3" {
		t.Error(err)
	}
	// Looking up a stay gives its own error.
	if _, err := report.Fee(at(3), at(5)); fmt.Sprint(err) != "parking: the quote failed: no rate from 3 to 5" {
		t.Error(err)
	}
}

func TestATariffByTheQuarterHourHasALargeTable(t *testing.T) {
	const quarter = 15 * time.Minute
	quotes := 0
	report := probe(t, fromMidnight(24*time.Hour, quarter), func(entry, exit time.Time) (fee parking.Cents, _ error) {
		quotes++
		for begins := entry; begins.Before(exit); begins = begins.Add(quarter) {
			if 8 <= begins.Hour() && begins.Hour() < 18 {
				fee += 100
			} else {
				fee += 25
			}
		}
		return fee, nil
	})
	wantEqual(t, quotes, 4656)
	wantEqual(t, len(table(t, report)), 2336)
	wantEqual(t, len(groups(t, report)), 0)
}
