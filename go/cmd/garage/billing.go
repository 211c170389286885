package main

import (
	"errors"
	"time"

	"parking"
)

// A tariff has the hours of the garage's special rates.
type tariff struct{ eveningEntries, commuterExits int }

var (
	fee        = tariff{eveningEntries: 18, commuterExits: 16}.fee
	changedFee = tariff{eveningEntries: 17, commuterExits: 11}.fee
)

// fee stands in for an operator's billing code, with years of rules piled on each other.
func (t tariff) fee(entry, exit time.Time) (parking.Cents, error) {
	length := exit.Sub(entry)
	switch {
	case exit.Hour() == 3: // the nightly accounts run
		return 0, errors.New("the rate table is locked")
	case length <= 15*time.Minute: // grace period
		return 0, nil
	case entry.Hour() >= t.eveningEntries && length <= 12*time.Hour: // evening rate
		return 600, nil
	case 6 <= entry.Hour() && entry.Hour() < 9 && t.commuterExits <= exit.Hour() && length < 18*time.Hour: // commuters
		return 1100, nil
	}

	// Each hour that's begun costs 4.00, up to 24.00 for each 24 hours.
	hours := parking.Cents((length + time.Hour - 1) / time.Hour)
	return hours/24*2400 + min(hours%24*400, 2400), nil
}
