package parking_test

import (
	"errors"
	"math/rand/v2"
	"testing"
	"time"

	"parking"
)

// randomGarage has few prices, so that neighbors often share one, and some failed quotes.
func randomGarage(seed uint64) parking.FeeFunc {
	return func(entry, exit time.Time) (parking.Cents, error) {
		random := rand.New(rand.NewPCG(seed, uint64(entry.Hour()*24+exit.Hour())))
		if random.IntN(6) == 0 {
			return 0, errDown
		}
		return parking.Cents(random.IntN(2+int(seed%7))) * 101, nil
	}
}

func eachStay(lastHour int, visit func(entry, exit time.Time)) {
	for entry := range lastHour {
		for exit := entry + 1; exit <= lastHour; exit++ {
			visit(at(entry), at(exit))
		}
	}
}

func covers(band parking.Band, entry, exit time.Time) bool {
	return !entry.Before(band.FirstEntry) && !entry.After(band.LastEntry) &&
		!exit.Before(band.FirstExit) && !exit.After(band.LastExit) &&
		band.Shortest <= exit.Sub(entry) && exit.Sub(entry) <= band.Longest
}

func TestTableReproducesEveryQuote(t *testing.T) {
	for seed := range uint64(50) {
		fee := randomGarage(seed)
		table, err := probe(t, hours(0, 10), fee).Table()
		if err != nil {
			t.Fatal(err)
		}
		eachStay(10, func(entry, exit time.Time) {
			want, wantErr := fee(entry, exit)
			count := 0
			for _, band := range table {
				if covers(band, entry, exit) {
					count++
					if got, err := band.Fee(); got != want || !errors.Is(err, wantErr) {
						t.Errorf("seed %d, %v to %v: got %v, %v", seed, entry, exit, got, err)
					}
				}
			}
			if count != 1 {
				t.Errorf("seed %d, %v to %v is in %d bands", seed, entry, exit, count)
			}
		})
	}
}
