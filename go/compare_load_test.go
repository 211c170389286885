package parking_test

import (
	"context"
	"math"
	"testing"
	"time"

	"parking"
)

func rescattered(entry, exit time.Time) (parking.Cents, error) { return scatteredFee(exit, entry) }

// halfGaps fails on half of the stays, which are scattered.
func halfGaps(fee parking.FeeFunc) parking.FeeFunc {
	return func(entry, exit time.Time) (parking.Cents, error) {
		cents, _ := fee(entry, exit)
		if cents%2 == 0 {
			return 0, errDown
		}
		return cents, nil
	}
}

func TestComparingTakesNoLongerThanTheTwoProbes(t *testing.T) {
	for name, fees := range map[string][2]parking.FeeFunc{
		"no oddities":       {flatFee, flatFee},
		"all new":           {flatFee, scatteredFee},
		"all changed":       {scatteredFee, rescattered},
		"many gaps in one":  {halfGaps(scatteredFee), scatteredFee},
		"many gaps in both": {halfGaps(scatteredFee), halfGaps(rescattered)},
	} {
		t.Run(name, func(t *testing.T) {
			eachShape(t, func(t *testing.T, grid parking.Grid) {
				began := time.Now()
				older, newer := probe(t, grid, fees[0]), probe(t, grid, fees[1])
				probing := time.Since(began)

				// A busy machine can hold up one try.
				comparing := time.Duration(math.MaxInt64)
				for try := 0; try < 5 && comparing > probing; try++ {
					began = time.Now()
					compareReports(t, older, newer).Close()
					comparing = time.Since(began)
				}
				t.Logf("probing took %v, and comparing %v", probing, comparing)
				if comparing > probing {
					t.Fail()
				}
			})
		})
	}
}

func TestACancelAtAnyMomentOfAComparisonIsPrompt(t *testing.T) {
	eachShape(t, func(t *testing.T, grid parking.Grid) {
		older, newer := probe(t, grid, scatteredFee), probe(t, grid, rescattered)
		began := time.Now()
		compareReports(t, older, newer).Close()
		whole := time.Since(began)

		for tenths := range time.Duration(10) {
			wait := whole * tenths / 10
			ctx, cancel := context.WithTimeout(t.Context(), wait)
			began = time.Now()
			c, err := parking.Compare(ctx, older, newer)
			took := time.Since(began)
			cancel()
			t.Logf("canceled at %v, and over at %v: %v", wait, took, err)
			if took > wait+time.Second {
				t.Errorf("a comparison went on for %v after a cancel", took-wait)
			}
			if err == nil { // It beat the cancel.
				c.Close()
			} else if c != nil || err != context.DeadlineExceeded {
				t.Errorf("want just the context's error, got %v (and a result: %t)", err, c != nil)
			}
		}
	})
}

func TestReadersOfAComparisonAndACloseAtOnce(t *testing.T) {
	for round := range 30 {
		older, newer := probe(t, hours(12, 23), eveningRate), probe(t, hours(12, 23), randomGarage(3))
		c := compareReports(t, older, newer)
		lines, mended := changes(t, c), changedOddities(t, c, parking.Mended)
		readTable := func() error {
			got, err := c.Table()
			if err == nil {
				wantEqual(t, got, lines)
			}
			return err
		}
		readMended := func() error {
			got, err := readOddities(c, parking.Mended)
			if err == nil {
				wantEqual(t, got, mended)
			}
			return err
		}
		closer := []func(){older.Close, newer.Close, c.Close}[round%3]
		untilClosed(t, []func() error{readTable, readTable, readMended, readMended}, closer)
	}
}

// Waiting for one report's lock while holding another's, or the same one, would deadlock here.
func TestComparisonsInEveryOrderAndClosesAtOnce(t *testing.T) {
	for range 200 {
		a, b := probe(t, hours(12, 15), tariffA), probe(t, hours(12, 15), flatFee)
		var jobs []func() error
		for _, pair := range [][2]*parking.Report{{a, b}, {b, a}, {a, a}, {b, b}} {
			jobs = append(jobs, func() error {
				c, err := parking.Compare(t.Context(), pair[0], pair[1])
				if err == nil {
					c.Close()
				}
				return err
			})
		}
		untilClosed(t, jobs, a.Close, b.Close)
	}
}
