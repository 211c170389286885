package parking

// #include "lib/parking.h"
import "C"

import "iter"

// A Kind is what a driver does to pay less.
type Kind int

const (
	LeaveLater Kind = C.parking_Kind_leave_later
	Reenter    Kind = C.parking_Kind_reenter
)

func (k Kind) String() string {
	if k == LeaveLater {
		return "leaving later"
	}
	return "reentering"
}

// An Oddity shows that a driver who pays for Stay would save by paying for those in Instead. That's
// one stay with a later exit, or the legs of a split.
type Oddity struct {
	Stay    Stay
	Instead []Stay
	Saving  Cents
}

// A Group has the oddities of one kind that have the same Bargain.
type Group struct {
	Kind Kind

	// Bargain is the fee of the later exit, or of the leg that costs least for its length. That
	// leg needn't be the one that makes the saving, so one rate can show up in several groups.
	Bargain Cents

	Count int
	Worst Oddity

	report Report // a copy, since the caller can assign over its own
	index  int
}

// Groups returns the groups of oddities, in order of their worst savings, largest first. Of two
// equal savings, the one on the shorter stay comes first, and then the earlier one.
func (r *Report) Groups() ([]Group, error) {
	return query(r.needs(), func(heap *C.parking_Heap, raw *C.parking_GroupList) C.parking_TryStatus {
		return C.parking_try_Report_groups(heap, r.handle, raw)
	}, func(raw *C.parking_GroupList) ([]Group, error) {
		groups := convertList(&raw.data, raw.size, r.group)
		for i := range groups {
			groups[i].index = i
		}
		return groups, nil
	})
}

// Oddities yields all of the group's oddities, worst first. They're read from the report as
// they're needed, so it has to be open. An error ends the sequence.
func (g Group) Oddities() iter.Seq2[Oddity, error] {
	return func(yield func(Oddity, error) bool) {
		if g.report.handle == nil {
			yield(Oddity{}, ErrNoReport)
			return
		}
		for rank := range g.Count {
			oddity, err := g.report.oddityAt(g.index, rank)
			if !yield(oddity, err) || err != nil {
				return
			}
		}
	}
}

func (r *Report) oddityAt(group, rank int) (Oddity, error) {
	return query(r.needs(), func(heap *C.parking_Heap, raw *C.parking_Oddity) C.parking_TryStatus {
		return C.parking_try_Report_oddity(heap, r.handle, C.int64_t(group), C.int64_t(rank), raw)
	}, func(raw *C.parking_Oddity) (Oddity, error) {
		return r.oddity(raw), nil
	})
}

func (r *Report) group(raw *C.parking_Group) Group {
	return Group{
		Kind:    Kind(raw.kind),
		Bargain: Cents(raw.bargain),
		Count:   int(raw.count),
		Worst:   r.oddity(&raw.worst),
		report:  *r,
	}
}

func (r *Report) oddity(raw *C.parking_Oddity) Oddity {
	return Oddity{
		Stay:    r.stay(&raw.stay),
		Instead: convertList(&raw.instead.data, raw.instead.size, r.stay),
		Saving:  Cents(raw.saving),
	}
}
