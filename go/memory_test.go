package parking_test

import (
	"errors"
	"fmt"
	"math/rand/v2"
	"runtime"
	"testing"
	"time"
	"weak"

	"parking"
)

func bytesInUse() int64 {
	collectGarbage()
	var stats runtime.MemStats
	runtime.ReadMemStats(&stats)
	return int64(stats.HeapInuse)
}

func TestClosingADayOfGapsFreesThem(t *testing.T) {
	before, quotes := bytesInUse(), 0
	day := fromMidnight(24*time.Hour, time.Minute)
	report := probe(t, day, func(entry, exit time.Time) (parking.Cents, error) {
		quotes++
		return 0, fmt.Errorf("no rate for %s-%s", entry.Format("15:04"), exit.Format("15:04"))
	})
	bands := table(t, report)
	wantEqual(t, quotes, 1_037_520)
	wantEqual(t, len(bands), 1)

	report.Close()
	if kept := bytesInUse() - before; kept > 5_000_000 {
		t.Error("bytes still in use:", kept)
	}
	wantEqual(t, price(bands[0].Fee()), "parking: the quote failed: no rate for 00:00-00:01")
	runtime.KeepAlive(report)
}

func TestAfterACloseOnlyTheErrorsThatWereReadAreHeld(t *testing.T) {
	for seed := range uint64(20) {
		random := rand.New(rand.NewPCG(seed, 0))
		grid := hours(0, 6)
		grid.Retries = random.IntN(2)
		var given []weak.Pointer[reusedError]
		report := probe(t, grid, func(entry, exit time.Time) (parking.Cents, error) {
			if random.IntN(2) == 0 {
				return parking.Cents(random.IntN(900)), nil
			}
			err := &reusedError{fmt.Sprint("slip ", len(given))}
			given = append(given, weak.Make(err))
			return 0, err
		})

		// The caller holds on to one of everything that can lead to the report.
		flat := probe(t, grid, flatFee)
		from, to := compareReports(t, report, flat), compareReports(t, flat, report)
		copied, found := copyOf(report, nil), groups(t, report)
		holding := []any{report, copied, found, from, to, copyOf(to, nil), to.Oddities(parking.New)}
		bands, lines := table(t, report), changes(t, from)
		var read []error
		for _, band := range []parking.Band{bands[random.IntN(len(bands))], lines[random.IntN(len(lines))].Old} {
			_, err := band.Fee()
			holding, read = append(holding, band), append(read, err)
		}
		_, err := report.Fee(at(1), at(3))
		read = append(read, err)
		words := fmt.Sprint(read)

		[]*parking.Report{report, copied}[seed%2].Close()
		collectGarbage()
		wasRead := map[*reusedError]bool{}
		for _, err := range read {
			var cause *reusedError
			wantEqual(t, errors.As(err, &cause), err != nil)
			wasRead[cause] = true
		}
		for _, pointer := range given {
			if err := pointer.Value(); err != nil && !wasRead[err] {
				t.Fatalf("seed %d: %v is still held", seed, err)
			}
		}
		wantEqual(t, fmt.Sprint(read), words)
		runtime.KeepAlive(holding)
	}
}
