package parking_test

// Made-up billing that the tests share.

import (
	"errors"
	"fmt"
	"math/rand/v2"
	"time"

	"parking"
)

var errDown = errors.New("billing is down")

func answer(fee parking.Cents, err error) parking.FeeFunc {
	return func(_, _ time.Time) (parking.Cents, error) { return fee, err }
}

var down = answer(0, errDown)

func panics(_, _ time.Time) (parking.Cents, error) { panic("no rate") }

func flatFee(_, _ time.Time) (parking.Cents, error) { return 500, nil }

func hourly(entry, exit time.Time) (parking.Cents, error) {
	return 300 * parking.Cents(exit.Sub(entry)/time.Hour), nil
}

// cappedHourly is 4.00 for each hour that's begun, up to 24.00 for each 24 hours.
func cappedHourly(entry, exit time.Time) (parking.Cents, error) {
	begun := parking.Cents((exit.Sub(entry) + time.Hour - 1) / time.Hour)
	return begun/24*2400 + min(begun%24*400, 2400), nil
}

// eveningRate is 3.00 an hour, or 5.00 for any stay that begins at 18:00 or later.
func eveningRate(entry, exit time.Time) (parking.Cents, error) {
	if entry.Hour() >= 18 {
		return 500, nil
	}
	return hourly(entry, exit)
}

// byHours has a fee for one hour, for two and so on.
func byHours(fees ...parking.Cents) parking.FeeFunc {
	return func(entry, exit time.Time) (parking.Cents, error) { return fees[(exit.Sub(entry)-1)/time.Hour], nil }
}

var tariffA = byHours(400, 900, 700)

// except gives one stay another answer.
func except(usual parking.FeeFunc, from, to int, fee parking.Cents, err error) parking.FeeFunc {
	return func(entry, exit time.Time) (parking.Cents, error) {
		if entry.Equal(at(from)) && exit.Equal(at(to)) {
			return fee, err
		}
		return usual(entry, exit)
	}
}

// randomGarage has few prices, so that neighbors often share one, and some failed quotes.
func randomGarage(seed uint64) parking.FeeFunc {
	return func(entry, exit time.Time) (parking.Cents, error) {
		random := rand.New(rand.NewPCG(seed, uint64(entry.Hour()*24+exit.Hour())))
		if random.IntN(6) == 0 {
			return 0, errDown
		}
		return parking.Cents(random.IntN(2+int(seed%7))) * 101, nil
	}
}

// scatteredFee makes nearly every stay an oddity, and gives those a great many groups.
func scatteredFee(entry, exit time.Time) (parking.Cents, error) {
	return parking.Cents(rand.NewPCG(uint64(entry.Unix()), uint64(exit.Unix())).Uint64() >> 24), nil
}

// flaky is billing that charges tariffA, and notes each quote. A stay's first tries are answered
// by its script, which it finds by hours such as "12-15".
type flaky struct {
	scripts map[string][]parking.FeeFunc
	asked   []string
}

func (f *flaky) fee(entry, exit time.Time) (parking.Cents, error) {
	stay := fmt.Sprint(entry.Hour(), "-", exit.Hour())
	f.asked = append(f.asked, stay)
	if script := f.scripts[stay]; len(script) > 0 {
		f.scripts[stay] = script[1:]
		return script[0](entry, exit)
	}
	return tariffA(entry, exit)
}

func scripted(stays []string, tries ...parking.FeeFunc) *flaky {
	billing := &flaky{scripts: map[string][]parking.FeeFunc{}}
	for _, stay := range stays {
		billing.scripts[stay] = tries
	}
	return billing
}

// A selfPanic can't be printed, even by fmt, which survives only one panic.
type selfPanic struct{}

func (s selfPanic) Error() string { panic(s) }

// A reusedError is one that billing can change after it has returned it.
type reusedError struct{ message string }

func (r *reusedError) Error() string { return r.message }
