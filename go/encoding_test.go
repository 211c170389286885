package parking_test

import (
	"bytes"
	"encoding/gob"
	"encoding/json"
	"errors"
	"testing"
	"time"

	"parking"
)

// reloaded returns what comes back when a value is saved and loaded, by JSON and by gob.
func reloaded[T any](t *testing.T, value T) (copies [2]T) {
	t.Helper()
	var text, binary bytes.Buffer
	err := errors.Join(
		json.NewEncoder(&text).Encode(value), json.NewDecoder(&text).Decode(&copies[0]),
		gob.NewEncoder(&binary).Encode(value), gob.NewDecoder(&binary).Decode(&copies[1]))
	if err != nil {
		t.Fatal(err)
	}
	return copies
}

func TestAReloadedBandGivesBillingsFeeOrAnError(t *testing.T) {
	for seed := range uint64(20) {
		fee := randomGarage(seed)
		for _, bands := range reloaded(t, table(t, probe(t, hours(0, 6), fee))) {
			for _, band := range bands {
				want, wantErr := fee(band.FirstEntry, band.FirstExit)
				if got, err := band.Fee(); err == nil && (got != want || wantErr != nil) {
					t.Fatalf("seed %d: got %v, but billing says %v, %v", seed, got, want, wantErr)
				}
			}
		}
	}
	_, err := parking.Band{}.Fee()
	wantError(t, err, parking.ErrNoReport)
}

func TestAReloadedGroupGivesRealOdditiesOrAnError(t *testing.T) {
	for seed := range uint64(20) {
		fee := randomGarage(seed)
		for _, found := range reloaded(t, groups(t, probe(t, hours(0, 6), fee))) {
			for _, group := range found {
				replay(t, fee, group.Kind, group.Worst)
				for oddity, err := range group.Oddities() {
					if err == nil {
						replay(t, fee, group.Kind, oddity)
					} else {
						wantError(t, err, parking.ErrNoReport)
					}
				}
			}
		}
	}
}

func TestASavedGapIsNotFreeParking(t *testing.T) {
	report := probe(t, hours(0, 2), func(_, _ time.Time) (parking.Cents, error) { return 0, errDown })
	saved, err := json.Marshal(table(t, report))
	if err != nil {
		t.Fatal(err)
	}
	var loaded []parking.Band
	if err := json.Unmarshal(saved, &loaded); err != nil {
		t.Fatal(err)
	}
	if fee, err := loaded[0].Fee(); err == nil {
		t.Error("the gap now costs", fee)
	}
}

func TestAReloadedComparisonKeepsItsCountsAndHasNoTableOrLists(t *testing.T) {
	c := compare(t, hours(12, 15), tariffA, byHours(400, 800, 1300))
	for _, loaded := range reloaded(t, c) {
		wantEqual(t, loaded.Stays, c.Stays)
		wantEqual(t, loaded.LargestRise.Size, 600)
		wantEqual(t, loaded.Verdicts, c.Verdicts)
		_, err := loaded.Table()
		wantError(t, err, parking.ErrNoReport)
		_, err = readOddities(loaded, parking.New)
		wantError(t, err, parking.ErrNoReport)
		loaded.Close()
	}
}

func TestABandInJSONHasJustItsLimits(t *testing.T) {
	saved, err := json.Marshal(table(t, probe(t, hours(12, 15), tariffA))[0])
	wantError(t, err, nil)
	wantEqual(t, string(saved), `{"FirstEntry":"2027-01-06T12:00:00Z","LastEntry":"2027-01-06T14:00:00Z",`+
		`"FirstExit":"2027-01-06T13:00:00Z","LastExit":"2027-01-06T15:00:00Z",`+
		`"Shortest":3600000000000,"Longest":3600000000000}`)
}
