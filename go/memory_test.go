package parking_test

import (
	"fmt"
	"runtime"
	"testing"
	"time"

	"parking"
)

func bytesInUse() int64 {
	collectGarbage()
	var stats runtime.MemStats
	runtime.ReadMemStats(&stats)
	return int64(stats.HeapInuse)
}

func TestClosingADayOfGapsFreesThem(t *testing.T) {
	before, quotes := bytesInUse(), 0
	day := parking.Grid{Start: utc(0), End: utc(24), Step: time.Minute}
	report := probe(t, day, func(entry, exit time.Time) (parking.Cents, error) {
		quotes++
		return 0, fmt.Errorf("no rate for %s-%s", entry.Format("15:04"), exit.Format("15:04"))
	})
	bands := table(t, report)
	wantEqual(t, quotes, 1_037_520)
	wantEqual(t, len(bands), 1)

	report.Close()
	if kept := bytesInUse() - before; kept > 5_000_000 {
		t.Error("bytes still in use:", kept)
	}
	wantEqual(t, price(bands[0].Fee()), "parking: the quote failed: no rate for 00:00-00:01")
	runtime.KeepAlive(report)
}
