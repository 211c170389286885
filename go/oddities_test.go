package parking_test

import (
	"cmp"
	"errors"
	"fmt"
	"math"
	"reflect"
	"slices"
	"testing"
	"time"

	"parking"
)

func TestAnEveningRateIsFound(t *testing.T) {
	if found := groups(t, probe(t, hours(12, 23), hourly)); len(found) != 0 {
		t.Error("an hourly rate has no oddities:", found)
	}

	first := groups(t, probe(t, hours(12, 23), eveningRate))[0]
	want := parking.Oddity{
		Stay:    stay(17, 23, 1800),
		Instead: []parking.Stay{stay(17, 18, 300), stay(18, 23, 500)},
		Saving:  1000,
	}
	if first.Kind != parking.Reenter || first.Bargain != 500 || !reflect.DeepEqual(first.Worst, want) {
		t.Errorf("%+v", first)
	}
}

// countOdd counts, for each kind, the stays that have something cheaper, by trying everything.
func countOdd(fee parking.FeeFunc, lastHour int, shortestLeg time.Duration) (counts [2]int) {
	var canCover func(entry, exit time.Time, under parking.Cents) bool
	canCover = func(entry, exit time.Time, under parking.Cents) bool {
		for middle := entry.Add(time.Hour); !middle.After(exit); middle = middle.Add(time.Hour) {
			if middle.Sub(entry) < shortestLeg {
				continue
			}
			if leg, err := fee(entry, middle); err == nil && canCover(middle, exit, under-leg) {
				return true
			}
		}
		return entry.Equal(exit) && under > 0
	}
	eachStay(lastHour, func(entry, exit time.Time) {
		whole, err := fee(entry, exit)
		if err != nil {
			return
		}
		if canCover(entry, exit, whole) {
			counts[parking.Reenter]++
		}
		for hour := exit.Hour() + 1; hour <= lastHour; hour++ {
			if later, err := fee(entry, at(hour)); err == nil && later < whole {
				counts[parking.LeaveLater]++
				break
			}
		}
	})
	return counts
}

// bargain returns the fee of the first leg that costs least for its length.
func bargain(legs []parking.Stay) parking.Cents {
	rate := func(leg parking.Stay) float64 { return float64(leg.Fee) / leg.Exit.Sub(leg.Entry).Hours() }
	return slices.MinFunc(legs, func(a, b parking.Stay) int { return cmp.Compare(rate(a), rate(b)) }).Fee
}

func TestEveryOddityIsRealAndNoneIsMissed(t *testing.T) {
	for _, shortestLeg := range []time.Duration{0, time.Hour + time.Second, 3 * time.Hour} {
		for _, longestStay := range []time.Duration{0, 6*time.Hour + 59*time.Minute} {
			t.Run(fmt.Sprint("legs from ", shortestLeg, ", stays to ", longestStay), func(t *testing.T) {
				grid := hours(0, 9)
				grid.ShortestLeg, grid.LongestStay = shortestLeg, longestStay
				for seed := range uint64(50) {
					checkOddities(t, grid, seed)
				}
			})
		}
	}
}

func checkOddities(t *testing.T, grid parking.Grid, seed uint64) {
	garage := randomGarage(seed)
	// For the checks, a stay that's too long to be probed has no fee.
	fee := func(entry, exit time.Time) (parking.Cents, error) {
		if grid.LongestStay != 0 && exit.Sub(entry) > grid.LongestStay {
			return 0, parking.ErrNotProbed
		}
		return garage(entry, exit)
	}

	var counts [2]int
	worst := parking.Cents(math.MaxInt64)
	for _, group := range groups(t, probe(t, grid, garage)) {
		replay(t, fee, group.Kind, group.Worst)
		if group.Worst.Saving > worst {
			t.Errorf("seed %d: the groups are out of order", seed)
		}
		worst = group.Worst.Saving
		previous := worst
		for oddity, err := range group.Oddities() {
			if err != nil || oddity.Saving > previous {
				t.Fatalf("seed %d: %+v, %v", seed, oddity, err)
			}
			replay(t, fee, group.Kind, oddity)
			if bargain(oddity.Instead) != group.Bargain {
				t.Errorf("seed %d: the bargain of %+v isn't %v", seed, oddity, group.Bargain)
			}
			for _, leg := range oddity.Instead {
				if group.Kind == parking.Reenter && leg.Exit.Sub(leg.Entry) < grid.ShortestLeg {
					t.Errorf("seed %d: a leg is too short in %+v", seed, oddity)
				}
			}
			previous = oddity.Saving
			counts[group.Kind]++
		}
	}
	if want := countOdd(fee, grid.End.Hour(), grid.ShortestLeg); counts != want {
		t.Errorf("seed %d: found %v, want %v", seed, counts, want)
	}
}

func TestASavingDoesNotWrap(t *testing.T) {
	_, err := parking.Probe(t.Context(), hours(0, 2), func(_, _ time.Time) (parking.Cents, error) {
		return math.MinInt64, nil
	})
	wantError(t, err, parking.ErrOverflow)
}

func TestAnOddityThatIsNotThereIsAnErrorAndHarmsNothing(t *testing.T) {
	report := probe(t, hours(12, 23), eveningRate)
	group := groups(t, report)[0]
	count := group.Count
	group.Count += 2
	askTooFar := func() {
		var errs []error
		for _, err := range group.Oddities() {
			errs = append(errs, err)
		}
		if len(errs) != count+1 || errors.Join(errs[:count]...) != nil || errs[count] == nil {
			t.Errorf("want %d oddities and then an error, got %v", count, errs)
		}
	}

	askTooFar()
	wantSplit(t, report, stay(15, 18, 900), stay(18, 23, 500))

	// Nor does it harm a probe that's under way.
	other := probe(t, hours(0, 3), func(entry, exit time.Time) (parking.Cents, error) {
		askTooFar()
		return hourly(entry, exit)
	})
	wantSplit(t, other, stay(0, 3, 900))
}

func TestReadersAndACloseAtOnce(t *testing.T) {
	report := probe(t, hours(12, 23), eveningRate)
	first := groups(t, report)[0]
	readTenTimes := func() error {
		for range 10 {
			for oddity, err := range first.Oddities() {
				if err != nil {
					return err
				}
				replay(t, eveningRate, first.Kind, oddity)
			}
		}
		return nil
	}
	untilClosed(t, slices.Repeat([]func() error{readTenTimes}, 8), report.Close)
	_, err := report.Table()
	wantError(t, err, parking.ErrClosed)
}

func TestTheLongestStayHidesALaterExit(t *testing.T) {
	grid, fee := hours(12, 15), byHours(400, 800, 700)
	report := probe(t, grid, fee)
	wantEqual(t, len(table(t, report)), 3)
	found := groups(t, report)
	if len(found) != 1 {
		t.Fatalf("want one group, got %+v", found)
	}
	wantEqual(t, found[0].Kind, parking.LeaveLater)
	wantEqual(t, found[0].Count, 1)
	wantEqual(t, found[0].Worst,
		parking.Oddity{Stay: stay(12, 14, 800), Instead: []parking.Stay{stay(12, 15, 700)}, Saving: 100})

	grid.LongestStay = 2 * time.Hour
	report = probe(t, grid, fee)
	wantEqual(t, len(table(t, report)), 2)
	wantEqual(t, len(groups(t, report)), 0)
}
