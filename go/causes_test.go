package parking_test

import (
	"context"
	"errors"
	"fmt"
	"go/ast"
	"go/parser"
	"go/token"
	"io/fs"
	"maps"
	"math/rand/v2"
	"os"
	"path/filepath"
	"runtime/debug"
	"slices"
	"strings"
	"testing"
	"time"

	"parking"
)

var libraryErrors = map[string]error{
	"ErrBadGrid": parking.ErrBadGrid, "ErrClosed": parking.ErrClosed, "ErrGap": parking.ErrGap,
	"ErrMismatch": parking.ErrMismatch, "ErrNoReport": parking.ErrNoReport,
	"ErrNotProbed": parking.ErrNotProbed, "ErrOverflow": parking.ErrOverflow,
}

func TestTheseAreAllOfTheLibrarysErrors(t *testing.T) {
	var declared []string
	names, _ := filepath.Glob("*.go")
	for _, name := range names {
		file, err := parser.ParseFile(token.NewFileSet(), name, nil, 0)
		if err != nil {
			t.Fatal(err)
		}
		for node := range ast.Preorder(file) {
			if spec, ok := node.(*ast.ValueSpec); ok && strings.HasPrefix(spec.Names[0].Name, "Err") {
				declared = append(declared, spec.Names[0].Name)
			}
		}
	}
	slices.Sort(declared)
	wantEqual(t, declared, slices.Sorted(maps.Keys(libraryErrors)))
}

type (
	// Each method of a touchy error panics, other than Error.
	touchy     struct{}
	touchyList struct{}

	// Comparing two of these panics, if they hold slices.
	boxed struct{ any }

	// A wrapper can be made to wrap itself.
	wrapper struct{ inner []error }

	// A standIn has methods that say it's errDown, and any of the library's errors, and a reusedError.
	standIn struct{}
)

func (touchy) Error() string       { return "touchy" }
func (touchy) Is(error) bool       { panic("is") }
func (touchy) As(any) bool         { panic(nil) }
func (touchy) Unwrap() error       { panic("unwrap") }
func (touchyList) Error() string   { return "touchy list" }
func (touchyList) Unwrap() []error { panic("unwrap") }
func (boxed) Error() string        { return "boxed" }
func (*wrapper) Error() string     { return "wrapper" }
func (w *wrapper) Unwrap() []error { return w.inner }
func (standIn) Error() string      { return "stand-in" }

func (standIn) Is(target error) bool {
	return target == errDown || strings.HasPrefix(fmt.Sprint(target), "parking: ")
}

func (standIn) As(target any) bool {
	reused, ok := target.(**reusedError)
	if ok {
		*reused = &reusedError{}
	}
	return ok
}

// drawError returns an error of up to this many layers, and each error in it, outermost first.
func drawError(t *testing.T, random *rand.Rand, layers int) (error, []error) {
	if layers == 0 || random.IntN(4) == 0 {
		leaves := []error{
			errDown, context.Canceled, &reusedError{}, (*fs.PathError)(nil), (*os.SyscallError)(nil),
			(*wrapper)(nil), selfPanic{}, touchy{}, touchyList{}, boxed{[]int{}}, standIn{},
			libraryErrors[slices.Sorted(maps.Keys(libraryErrors))[random.IntN(len(libraryErrors))]],
		}
		leaf := leaves[random.IntN(len(leaves))]
		return leaf, []error{leaf}
	}

	first, parts := drawError(t, random, layers-1)
	second, more := drawError(t, random, layers-1)
	gapOf := func(cause error) error { return printedGaps(t, answer(0, cause))[0] }
	var outer error
	switch random.IntN(5) {
	case 0:
		outer = &fs.PathError{Err: first}
	case 1:
		outer = gapOf(first)
	case 2:
		outer, parts = errors.Join(first, second), append(parts, more...)
	case 3:
		loop := &wrapper{}
		loop.inner = []error{loop, first, nil, second}
		outer, parts = loop, append(parts, more...)
	case 4:
		loop := &wrapper{}
		loop.inner = []error{gapOf(loop), first}
		outer = loop
	}
	return outer, append([]error{outer}, parts...)
}

// firstOfType is the model of errors.As.
func firstOfType[T error](parts []error) (first T, found bool) {
	for _, part := range parts {
		if first, found = part.(T); found {
			break
		}
	}
	return first, found
}

func TestAGapMatchesJustErrGapAndWhatBillingsErrorHolds(t *testing.T) {
	for seed := range uint64(500) {
		cause, parts := drawError(t, rand.New(rand.NewPCG(seed, 0)), 3)
		_, hasStandIn := firstOfType[standIn](parts)
		for _, gap := range printedGaps(t, answer(0, cause)) {
			want := func(what any, got, want bool) {
				t.Helper()
				if got != want {
					t.Fatalf("seed %d: a test for %v gave %t", seed, what, got)
				}
			}
			for name, target := range libraryErrors {
				want(name, errors.Is(gap, target), target == parking.ErrGap)
			}
			for i, part := range parts {
				if _, isBoxed := part.(boxed); !isBoxed && !slices.Contains(slices.Collect(maps.Values(libraryErrors)), part) {
					want(fmt.Sprint("part ", i), errors.Is(gap, part), true)
				}
			}
			want(errDown, errors.Is(gap, errDown), hasStandIn || slices.Contains(parts, errDown))
			want(context.Canceled, errors.Is(gap, context.Canceled), slices.Contains(parts, context.Canceled))
			want("another error", errors.Is(gap, fs.ErrClosed) || errors.Is(gap, boxed{[]int{}}), false)

			var path *fs.PathError
			firstPath, hasPath := firstOfType[*fs.PathError](parts)
			want("a PathError", errors.As(gap, &path), hasPath)
			want("the first PathError", path == firstPath, true)
			_, hasReused := firstOfType[*reusedError](parts)
			want("a reusedError", errors.As(gap, new(*reusedError)), hasReused || hasStandIn)
			want("another type", errors.As(gap, new(*time.ParseError)), false)
		}
	}
}

// Billing makes such a chain if each of its errors wraps the one before.
func TestALongChainOfErrorsNeedsNoMoreStack(t *testing.T) {
	defer debug.SetMaxStack(debug.SetMaxStack(1 << 20))
	chain := errDown
	for range 100_000 {
		chain = &wrapper{[]error{chain}}
	}
	wantError(t, printedGaps(t, answer(0, chain))[0], errDown)
}

func TestEveryCallShowsAGapInTheWordsOfItsLastTry(t *testing.T) {
	for seed := range uint64(100) {
		random := rand.New(rand.NewPCG(seed, 0))
		grid := hours(0, 4) // It has ten stays.
		grid.Retries, grid.MostStays = random.IntN(3), 10+random.IntN(12)
		reused, words := &reusedError{}, map[[2]int]string{}
		report := probe(t, grid, func(entry, exit time.Time) (parking.Cents, error) {
			stay := [2]int{entry.Hour(), exit.Hour()}
			reused.message = fmt.Sprint("slip ", random.Int())
			switch random.IntN(5) {
			case 0:
				words[stay] = "1.00"
				return 100, nil
			case 1:
				words[stay] = "parking: the quote failed: the fee function panicked: " + reused.message
				panic(reused)
			}
			words[stay] = "parking: the quote failed: " + reused.message
			return 0, reused
		})
		reused.message = "all is well"

		wantWords := func(entry, exit time.Time, got string) {
			t.Helper()
			if want := words[[2]int{entry.Hour(), exit.Hour()}]; got != want {
				t.Fatalf("seed %d: got %q, want %q", seed, got, want)
			}
		}
		eachStay(4, func(entry, exit time.Time) {
			wantWords(entry, exit, price(report.Fee(entry, exit)))
			if _, err := report.CheapestSplit(entry, exit); err != nil {
				wantWords(entry, exit, err.Error())
			}
		})
		bands, flat := table(t, report), probe(t, grid, flatFee)
		for _, change := range changes(t, compareReports(t, report, flat)) {
			bands = append(bands, change.Old)
		}
		for _, change := range changes(t, compareReports(t, flat, report)) {
			bands = append(bands, change.New)
		}
		for _, band := range bands {
			wantWords(band.FirstEntry, band.FirstExit, price(band.Fee()))
		}
	}
}
