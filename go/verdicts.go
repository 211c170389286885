package parking

// #include "lib/parking.h"
import "C"

import (
	"errors"
	"fmt"
	"iter"
	"time"
)

// A Verdict says what became of an oddity. Oddities are matched by kind and stay, whatever their
// groups, and a report that lacks one counts as saving nothing.
type Verdict int

const (
	New    Verdict = C.parking_Verdict_new    // It's only in the new report.
	Larger Verdict = C.parking_Verdict_larger // It saves more than it did.

	// Unsure means that the savings differ, but a failed quote may be why. A stay that bears on the
	// oddity is a gap in the report with the lower saving, and was quoted in the other.
	Unsure Verdict = C.parking_Verdict_unsure

	Smaller   Verdict = C.parking_Verdict_smaller   // It saves less than it did.
	Mended    Verdict = C.parking_Verdict_mended    // It's only in the old report.
	Unchanged Verdict = C.parking_Verdict_unchanged // It saves the same, even if by other fees or legs.
)

func (v Verdict) String() string {
	if v < New || v > Unchanged {
		return fmt.Sprintf("Verdict(%d)", int(v))
	}
	return [...]string{
		New: "new", Larger: "larger", Unsure: "unsure", Smaller: "smaller", Mended: "mended", Unchanged: "unchanged",
	}[v]
}

// An OddityChange is an oddity whose saving differs between two reports.
type OddityChange struct {
	Kind        Kind
	Entry, Exit time.Time

	// These are the oddity as each report shows it, or nil where that doesn't have it.
	Old, New *Oddity
}

// Oddities yields each oddity that has this verdict, which can be any but Unchanged. The largest
// difference in saving comes first, then the shorter stay, then the earlier, then LeaveLater.
// They're read as they're needed, and an error ends the sequence.
func (c *Comparison) Oddities(verdict Verdict) iter.Seq2[OddityChange, error] {
	own := *c // The caller can assign over c while it reads.
	return func(yield func(OddityChange, error) bool) {
		count, err := own.listed(verdict)
		if err != nil {
			yield(OddityChange{}, err)
			return
		}
		for rank := range count {
			change, err := own.oddityAt(verdict, rank)
			if !yield(change, err) || err != nil {
				return
			}
		}
	}
}

// listed returns how many oddities can be read for a verdict. It asks the library, since a caller
// can change the comparison's fields.
func (c *Comparison) listed(verdict Verdict) (int, error) {
	if c.handle == nil {
		return 0, ErrNoReport
	}
	if verdict < New || verdict >= Unchanged {
		return 0, errors.New("parking: there's no list of oddities that are " + verdict.String())
	}
	return query(c.needs(), func(heap *C.parking_Heap, raw *C.parking_Summary) C.parking_TryStatus {
		return C.parking_try_Comparison_summary(heap, c.handle, raw)
	}, func(raw *C.parking_Summary) (int, error) {
		return int(raw.verdicts.data[verdict]), nil
	})
}

func (c *Comparison) oddityAt(verdict Verdict, rank int) (OddityChange, error) {
	return query(c.needs(), func(heap *C.parking_Heap, raw *C.parking_OddityChange) C.parking_TryStatus {
		return C.parking_try_Comparison_oddity_change(
			heap, c.handle, c.older.handle, c.newer.handle, C.parking_Verdict(verdict), C.int64_t(rank), raw)
	}, func(raw *C.parking_OddityChange) (OddityChange, error) {
		return OddityChange{
			Kind:  Kind(raw.kind),
			Entry: c.newer.time(raw.entry),
			Exit:  c.newer.time(raw.exit),
			Old:   c.oddity(&raw.older),
			New:   c.oddity(&raw.newer),
		}, nil
	})
}

// oddity gives even the old report's in the new one's location.
func (c *Comparison) oddity(raw *C.parking_OddityOrNone) *Oddity {
	if !raw.is_some {
		return nil
	}
	oddity := c.newer.oddity(&raw.value)
	return &oddity
}
