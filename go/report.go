package parking

// #include "lib/parking.h"
import "C"

import "time"

// A Report holds what a probe found. It never calls the fee function again, and any number of
// goroutines may use it at once. A copy is the same report, so closing either closes both.
type Report struct {
	location *time.Location
	handle   *C.parking_Report
	memory   *memory
	gaps     *gapsInOrder // shared by the copies, and only read while memory is open
}

// Close frees the report's memory. The garbage collector would in the end, but it can't see how
// much there is. Bands and errors that have been read stay usable. Closing it again does nothing.
func (r *Report) Close() {
	if r.memory.free() {
		*r.gaps = nil
	}
}

func (r *Report) needs() []*memory { return []*memory{r.memory} }

// Fee returns what was quoted for a stay. If there's no fee, the error is ErrGap or ErrNotProbed.
func (r *Report) Fee(entry, exit time.Time) (Cents, error) {
	from, to, err := unixSeconds(entry, exit)
	if err != nil {
		return 0, err
	}
	return query(r.needs(), func(heap *C.parking_Heap, price *C.parking_PriceOrNone) C.parking_TryStatus {
		return C.parking_try_Report_price(heap, r.handle, from, to, price)
	}, func(price *C.parking_PriceOrNone) (Cents, error) {
		if !price.is_some {
			return 0, ErrNotProbed
		}
		return r.fee(price.value, from, to)
	})
}

func (r *Report) fee(price C.parking_Price, entry, exit C.int64_t) (Cents, error) {
	if price.kind != C.parking_Price_fee {
		return 0, r.gaps.errorFor(entry, exit)
	}
	return *payload[Cents](&price.anon0), nil
}

// GapsShortOfRetries returns how many stays are gaps and got fewer retries than Grid.Retries, because
// Grid.MostStays left no quotes for them. If it isn't zero, raise that limit and probe again.
func (r *Report) GapsShortOfRetries() (int, error) {
	return query(r.needs(), func(heap *C.parking_Heap, count *C.int64_t) C.parking_TryStatus {
		return C.parking_try_Report_gaps_short_of_retries(heap, r.handle, count)
	}, func(count *C.int64_t) (int, error) {
		return int(*count), nil
	})
}

// unixSeconds refuses a fraction of a second, which would otherwise be rounded onto the grid.
func unixSeconds(entry, exit time.Time) (from, to C.int64_t, err error) {
	if entry.Nanosecond() != 0 || exit.Nanosecond() != 0 {
		return 0, 0, ErrNotProbed
	}
	return C.int64_t(entry.Unix()), C.int64_t(exit.Unix()), nil
}

func timeIn(location *time.Location, seconds C.int64_t) time.Time {
	return time.Unix(int64(seconds), 0).In(location)
}

func (r *Report) time(seconds C.int64_t) time.Time { return timeIn(r.location, seconds) }
