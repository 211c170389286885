package parking

// #include "lib/parking.h"
import "C"

import "time"

// A Band is a line of the price table. It gives the price of each stay on the grid whose entry,
// exit and length are all within its limits, which are inclusive. It says nothing about times
// between grid points.
type Band struct {
	FirstEntry, LastEntry time.Time
	FirstExit, LastExit   time.Time
	Shortest, Longest     time.Duration

	fee        Cents
	gap        error
	fromReport bool
}

// Fee returns the band's fee. If the band is a gap, the error is ErrGap, and has the fee
// function's error for the band's first stay. Encoders such as JSON's leave the price out, so to
// save a table, save what this returns too. A decoded band gives ErrNoReport.
func (b Band) Fee() (Cents, error) {
	if !b.fromReport {
		return 0, ErrNoReport
	}
	return b.fee, b.gap
}

// Table returns the price table, in order of FirstEntry and then of FirstExit. Each stay that was
// probed is in exactly one band.
func (r *Report) Table() ([]Band, error) {
	return query(r.needs(), func(heap *C.parking_Heap, bands *C.parking_BandPriceList) C.parking_TryStatus {
		return C.parking_try_Report_bands(heap, r.handle, bands)
	}, func(bands *C.parking_BandPriceList) ([]Band, error) {
		return convertList(&bands.data, bands.size, r.band), nil
	})
}

func (r *Report) band(raw *C.parking_BandPrice) Band {
	band := Band{
		FirstEntry: r.time(raw.entries.first),
		LastEntry:  r.time(raw.entries.last),
		FirstExit:  r.time(raw.exits.first),
		LastExit:   r.time(raw.exits.last),
		Shortest:   time.Duration(raw.lengths.first) * time.Second,
		Longest:    time.Duration(raw.lengths.last) * time.Second,
		fromReport: true,
	}
	band.fee, band.gap = r.fee(raw.price, raw.entries.first, raw.exits.first)
	return band
}

// A Change is a line of the table of changes. Its two bands have the same limits, and give the
// price of those stays in each report. Either may be a gap, but not both.
type Change struct{ Old, New Band }

// Table returns the table of changes, in order of FirstEntry and then of FirstExit. Each stay whose
// price changed is in exactly one line, and no other stay is in any.
func (c *Comparison) Table() ([]Change, error) {
	if c.handle == nil {
		return nil, ErrNoReport
	}
	return query(c.needs(), func(heap *C.parking_Heap, bands *C.parking_BandChangeList) C.parking_TryStatus {
		return C.parking_try_changed_bands(heap, c.older.handle, c.newer.handle, bands)
	}, func(bands *C.parking_BandChangeList) ([]Change, error) {
		return convertList(&bands.data, bands.size, c.change), nil
	})
}

func (c *Comparison) change(raw *C.parking_BandChange) Change {
	newer := c.newer.band(&C.parking_BandPrice{
		entries: raw.entries, exits: raw.exits, lengths: raw.lengths, price: raw.price.newer,
	})
	older := newer
	older.fee, older.gap = c.older.fee(raw.price.older, raw.entries.first, raw.exits.first)
	return Change{Old: older, New: newer}
}
