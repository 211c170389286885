package parking

// #include "lib/parking.h"
import "C"

import (
	"cmp"
	"fmt"
	"reflect"
	"slices"
	"sort"
	"strings"
)

// A gap is a stay whose tries all failed, with the error of the last.
type gap struct {
	stay  C.parking_Question
	cause error
	words string // what cause said at the time, since billing may go on to change it
}

// gapsInOrder are in order of entry and then of exit, as billing is asked.
type gapsInOrder []gap

func (all gapsInOrder) errorFor(entry, exit C.int64_t) error {
	i, found := sort.Find(len(all), func(i int) int {
		return cmp.Or(cmp.Compare(entry, all[i].stay.entry), cmp.Compare(exit, all[i].stay.exit))
	})
	if !found {
		panic("parking: a gap has no error")
	}
	return &gapError{ErrGap.Error() + ": " + all[i].words, all[i].cause}
}

// A gapError matches ErrGap and the fee function's error. It has no Unwrap, since package errors would
// then call that error's methods, which may panic, and find any of ownErrors in it.
type gapError struct {
	text  string
	cause error
}

func (g *gapError) Error() string { return g.text }

func (g *gapError) Is(target error) bool {
	if slices.Contains(ownErrors, target) {
		return target == ErrGap
	}
	return g.anyCause(
		func(err error) bool { return err == target },
		func(err error) bool {
			custom, ok := err.(interface{ Is(error) bool })
			return ok && custom.Is(target)
		})
}

func (g *gapError) As(target any) bool {
	place := reflect.ValueOf(target).Elem()
	return g.anyCause(
		func(err error) bool {
			fits := reflect.TypeOf(err).AssignableTo(place.Type())
			if fits {
				place.Set(reflect.ValueOf(err))
			}
			return fits
		},
		func(err error) bool {
			custom, ok := err.(interface{ As(any) bool })
			return ok && custom.As(target)
		})
}

// anyCause searches the fee function's error and all that it wraps, as package errors would: each
// may match by itself, or by a method. But a step that panics finds nothing, and a loop is left.
func (g *gapError) anyCause(byItself, byMethod func(error) bool) bool {
	seen := map[error]bool{}
	for pending := []error{g.cause}; len(pending) > 0; {
		err := pending[len(pending)-1]
		pending = pending[:len(pending)-1]
		if err == nil || safely(func() bool { was := seen[err]; seen[err] = true; return was }) {
			continue
		}
		_, isGap := err.(*gapError) // Its methods would begin a new search, and miss a loop.
		if safely(func() bool { return byItself(err) }) || !isGap && safely(func() bool { return byMethod(err) }) {
			return true
		}
		for _, inner := range slices.Backward(wrappedBy(err)) {
			pending = append(pending, inner)
		}
	}
	return false
}

// wrappedBy returns nothing if Unwrap panics.
func wrappedBy(err error) []error {
	defer func() { recover() }()
	switch err := err.(type) {
	case *gapError:
		return []error{err.cause}
	case interface{ Unwrap() error }:
		return []error{err.Unwrap()}
	case interface{ Unwrap() []error }:
		return err.Unwrap()
	}
	return nil
}

// safely returns false if test panics. Even comparing two errors can.
func safely(test func() bool) bool {
	defer func() { recover() }()
	return test()
}

// wordsOf returns what describe would, but sooner, since every quote of a probe may fail. It makes a
// copy, in case the error's text is in a buffer that billing reuses.
func wordsOf(err error) (words string) {
	if _, formats := err.(fmt.Formatter); formats || !safely(func() bool { words = err.Error(); return true }) {
		return describe(err)
	}
	return strings.Clone(words)
}

// describe prints a value that came from the fee function. Those mustn't go straight to fmt, which
// panics if a value's method panics with another value whose method does.
func describe(value any) (text string) {
	returned := false
	defer func() {
		if recover(); !returned {
			text = fmt.Sprintf("a %T that can't be printed", value)
		}
	}()
	text = fmt.Sprint(value)
	returned = true
	return text
}
