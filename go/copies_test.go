package parking_test

import (
	"errors"
	"fmt"
	"math/rand/v2"
	"slices"
	"testing"

	"parking"
)

// reuseMemory leaves other comparisons open, in any memory that has been freed.
func reuseMemory(t *testing.T, older *parking.Report) {
	other := probe(t, hours(12, 15), byHours(400, 800, 1300))
	for range 50 {
		compareReports(t, older, other)
	}
}

func TestACopyOfAClosedComparisonIsClosed(t *testing.T) {
	older := probe(t, hours(12, 15), byHours(400, 800, 1200))
	original := compareReports(t, older, probe(t, hours(12, 15), tariffA))
	copied := copyOf(original, nil)
	original.Close()
	reuseMemory(t, older)

	_, err := copied.Table()
	wantError(t, err, parking.ErrClosed)
	_, err = readOddities(copied, parking.New)
	wantError(t, err, parking.ErrClosed)
	wantEqual(t, copied.Verdicts[parking.New], 3)
}

func TestACopyOfACollectedComparisonHasItsOddities(t *testing.T) {
	older := probe(t, hours(12, 15), byHours(400, 800, 1200))
	copied := copyOf(parking.Compare(t.Context(), older, probe(t, hours(12, 15), tariffA)))
	collectGarbage()
	reuseMemory(t, older)

	var got []string
	for _, change := range changedOddities(t, copied, parking.New) {
		got = append(got, fmt.Sprintf("%v on %d-%d", change.Kind, change.Entry.Hour(), change.Exit.Hour()))
	}
	wantEqual(t, got, []string{"leaving later on 12-14", "reentering on 12-14", "reentering on 13-15"})
}

func TestClosingAReportOrItsCopyClosesBoth(t *testing.T) {
	for first := range 2 {
		original := probe(t, hours(12, 15), tariffA)
		both := [2]*parking.Report{original, copyOf(original, nil)}
		both[first].Close()
		_, err := both[1-first].Fee(at(12), at(13))
		wantError(t, err, parking.ErrClosed)
		both[1-first].Close()
	}
}

// A source is the model of one probe or comparison, which all of its copies share.
type source struct {
	answers []string
	closed  bool
	needs   []*source
}

func (s *source) isClosed() bool {
	return s.closed || slices.ContainsFunc(s.needs, (*source).isClosed)
}

// A held value is one that a caller has. Each of its reads is a call that can say that it's closed.
type held[T any] struct {
	value  *T
	source *source
}

type read func() (any, error)

func newHeld[T any](value *T, reads func(*T) []read, needs ...*source) held[T] {
	made := &source{needs: needs}
	for _, read := range reads(value) {
		made.answers = append(made.answers, shown(read()))
	}
	return held[T]{value, made}
}

func shown(answer any, err error) string {
	if errors.Is(err, parking.ErrClosed) {
		return "closed"
	}
	return fmt.Sprint(answer, err)
}

func wantOwnAnswers[T any](t *testing.T, all []held[T], reads func(*T) []read) {
	t.Helper()
	for _, h := range all {
		for i, read := range reads(h.value) {
			want := h.source.answers[i]
			if h.source.isClosed() {
				want = "closed"
			}
			if got := shown(read()); got != want {
				t.Fatalf("read %d of a %T gave %s, want %s", i, h.value, got, want)
			}
		}
	}
}

func reportReads(r *parking.Report) []read {
	return []read{
		func() (any, error) { return r.Fee(at(0), at(2)) },
		func() (any, error) { return r.CheapestSplit(at(0), at(4)) },
		func() (any, error) { return r.GapsShortOfRetries() },
		func() (all any, _ error) {
			bands, err := r.Table()
			for _, band := range bands {
				all = fmt.Sprint(all, band.FirstEntry, band.FirstExit, price(band.Fee()))
			}
			return all, err
		},
		func() (all any, _ error) {
			found, err := r.Groups()
			for _, group := range found {
				all = fmt.Sprint(all, group.Count, group.Worst)
			}
			return all, err
		},
	}
}

func groupReads(g *parking.Group) []read {
	return []read{func() (all any, _ error) {
		for oddity, err := range g.Oddities() {
			if err != nil {
				return nil, err
			}
			all = fmt.Sprint(all, oddity)
		}
		return all, nil
	}}
}

func comparisonReads(c *parking.Comparison) []read {
	reads := []read{func() (all any, _ error) {
		lines, err := c.Table()
		for _, line := range lines {
			all = fmt.Sprint(all, line.New.FirstEntry, line.New.FirstExit, price(line.Old.Fee()), price(line.New.Fee()))
		}
		return all, err
	}}
	for verdict := range parking.Unchanged {
		reads = append(reads, func() (all any, _ error) {
			found, err := readOddities(c, verdict)
			for _, change := range found {
				all = fmt.Sprint(all, change.Old, change.New)
			}
			return all, err
		})
	}
	return reads
}

// juggle copies one of these, assigns one over another, drops one or closes one.
func juggle[T any](random *rand.Rand, all []held[T], close func(*T)) []held[T] {
	if len(all) == 0 {
		return nil
	}
	i, other := random.IntN(len(all)), all[random.IntN(len(all))]
	switch random.IntN(5) {
	case 0, 1:
		return append(all, held[T]{copyOf(all[i].value, nil), all[i].source})
	case 2:
		*all[i].value, all[i].source = *other.value, other.source
	case 3:
		return slices.Delete(all, i, i+1)
	case 4:
		close(all[i].value)
		all[i].source.closed = true
	}
	return all
}

func TestWhateverIsDoneWithCopiesEachGivesItsOwnAnswersOrIsClosed(t *testing.T) {
	for seed := range uint64(15) {
		random := rand.New(rand.NewPCG(seed, 0))
		var reports []held[parking.Report]
		var comparisons []held[parking.Comparison]
		var found []held[parking.Group]
		for range 40 {
			switch step := random.IntN(10); {
			case step == 0 || len(reports) < 2:
				report, err := parking.Probe(t.Context(), hours(0, 4), randomGarage(random.Uint64()))
				if err != nil {
					t.Fatal(err)
				}
				made := newHeld(report, reportReads)
				reports = append(reports, made)
				if all := groups(t, report); len(all) > 0 {
					found = append(found, newHeld(&all[0], groupReads, made.source))
				}
			case step <= 2:
				older, newer := reports[random.IntN(len(reports))], reports[random.IntN(len(reports))]
				comparison, err := parking.Compare(t.Context(), older.value, newer.value)
				if older.source.isClosed() || newer.source.isClosed() {
					wantError(t, err, parking.ErrClosed)
				} else if err != nil {
					t.Fatal(err)
				} else {
					comparisons = append(comparisons, newHeld(comparison, comparisonReads, older.source, newer.source))
				}
			case step <= 5:
				reports = juggle(random, reports, (*parking.Report).Close)
			case step <= 8:
				comparisons = juggle(random, comparisons, (*parking.Comparison).Close)
			default:
				collectGarbage()
			}
			wantOwnAnswers(t, reports, reportReads)
			wantOwnAnswers(t, comparisons, comparisonReads)
			wantOwnAnswers(t, found, groupReads)
		}
	}
}

func TestAListGoesOnWhenItsComparisonIsAssignedOver(t *testing.T) {
	c := compare(t, hours(12, 15), byHours(400, 800, 1200), tariffA)
	want := changedOddities(t, c, parking.New)
	var got []parking.OddityChange
	for change, err := range c.Oddities(parking.New) {
		wantError(t, err, nil)
		got = append(got, change)
		*c = *compare(t, hours(12, 15), byHours(400, 800, 1200), byHours(400, 900, 1300))
	}
	wantEqual(t, got, want)
}

func TestCopiesAreReadAndClosedAtOnce(t *testing.T) {
	for range 30 {
		report := probe(t, hours(12, 23), eveningRate)
		comparison := compareReports(t, probe(t, hours(12, 23), hourly), probe(t, hours(12, 23), eveningRate))
		var jobs []func() error
		var closers []func()
		for range 3 {
			jobs = append(jobs,
				func() error { _, err := copyOf(report, nil).Table(); return err },
				func() error { _, err := readOddities(copyOf(comparison, nil), parking.New); return err })
			closers = append(closers, copyOf(report, nil).Close, copyOf(comparison, nil).Close)
		}
		untilClosed(t, jobs, closers...)
	}
}

func TestAnEmptyReportIsClosedAndAnEmptyComparisonHasNoReport(t *testing.T) {
	var report parking.Report
	report.Close()
	for _, read := range reportReads(&report) {
		wantEqual(t, shown(read()), "closed")
	}
	wantError(t, refusal(t, t.Context(), &report, probe(t, hours(12, 15), tariffA)), parking.ErrClosed)

	var comparison parking.Comparison
	comparison.Close()
	for _, read := range comparisonReads(&comparison) {
		_, err := read()
		wantError(t, err, parking.ErrNoReport)
	}
}
