package parking

// #include "lib/parking.h"
//
// // This is a macro as well as a type. With both, cgo thinks that oddities.go means another type.
// #undef parking_QuotedStayList
import "C"

import "time"

// A Stay is one that was probed, with the fee that was quoted for it.
type Stay struct {
	Entry, Exit time.Time
	Fee         Cents
}

// CheapestSplit returns the cheapest way to cover a stay by quoted stays, each of which begins as
// the last one ends. Of equally cheap ways it picks one with the fewest legs, so it's the stay
// itself unless reentering saves something. The error is ErrGap if every way has a gap in it, or
// else ErrNotProbed.
func (r *Report) CheapestSplit(entry, exit time.Time) ([]Stay, error) {
	from, to, err := unixSeconds(entry, exit)
	if err != nil {
		return nil, err
	}
	return query(r.needs(), func(heap *C.parking_Heap, split *C.parking_SplitOrNone) C.parking_TryStatus {
		return C.parking_try_Report_cheapest_split(heap, r.handle, from, to, split)
	}, func(split *C.parking_SplitOrNone) ([]Stay, error) {
		if !split.is_some {
			return nil, ErrNotProbed
		}
		if split.value.kind != C.parking_Split_legs {
			return nil, r.gaps.errorFor(from, to)
		}
		legs := payload[C.parking_QuotedStayList](&split.value.anon0)
		return convertList(&legs.data, legs.size, r.stay), nil
	})
}

func (r *Report) stay(raw *C.parking_QuotedStay) Stay {
	return Stay{Entry: r.time(raw.entry), Exit: r.time(raw.exit), Fee: Cents(raw.fee)}
}
