package parking

// #include "lib/parking.h"
import "C"

import (
	"cmp"
	"fmt"
	"reflect"
	"slices"
	"sort"
	"strings"
)

// A gap is a stay whose tries all failed, with the error of the last.
type gap struct {
	stay  C.parking_Question
	cause error
	words string // what cause said at the time, since billing may go on to change it
}

// gapsInOrder are in order of entry and then of exit, as billing is asked.
type gapsInOrder []gap

func (all gapsInOrder) errorFor(entry, exit C.int64_t) error {
	i, found := sort.Find(len(all), func(i int) int {
		return cmp.Or(cmp.Compare(entry, all[i].stay.entry), cmp.Compare(exit, all[i].stay.exit))
	})
	if !found {
		panic("parking: a gap has no error")
	}
	return &gapError{ErrGap.Error() + ": " + all[i].words, all[i].cause}
}

// A gapError matches ErrGap and the fee function's error. It has no Unwrap, since package errors would
// then call that error's methods, which may panic, and find any of ownErrors in it.
type gapError struct {
	text  string
	cause error
}

func (g *gapError) Error() string { return g.text }

func (g *gapError) Is(target error) bool {
	if slices.Contains(ownErrors, target) {
		return target == ErrGap
	}
	return g.anyCause(
		func(err error) bool { return err == target },
		func(methods any) bool {
			custom, ok := methods.(interface{ Is(error) bool })
			return ok && custom.Is(target)
		})
}

func (g *gapError) As(target any) bool {
	place := reflect.ValueOf(target).Elem()
	return g.anyCause(
		func(err error) bool {
			fits := reflect.TypeOf(err).AssignableTo(place.Type())
			if fits {
				place.Set(reflect.ValueOf(err))
			}
			return fits
		},
		func(methods any) bool {
			custom, ok := methods.(interface{ As(any) bool })
			return ok && custom.As(target)
		})
}

// anyCause searches the fee function's error and all that it wraps, as package errors would: each
// may match by itself, or by a method. But a step that panics finds nothing, and a loop is left.
func (g *gapError) anyCause(byItself func(error) bool, byMethod func(any) bool) bool {
	seen := errorSet{}
	for pending := []error{g.cause}; len(pending) > 0; {
		err := pending[len(pending)-1]
		pending = pending[:len(pending)-1]
		if err == nil {
			continue
		}
		if wasSeen, _ := safely(seen.add, err); wasSeen {
			continue
		}
		if matches, _ := safely(byItself, err); matches {
			return true
		}
		methods := methodsOf(err)
		if matches, _ := safely(byMethod, methods); matches {
			return true
		}
		wrapped, _ := safely(wrappedBy, methods)
		for _, inner := range slices.Backward(wrapped) {
			pending = append(pending, inner)
		}
	}
	return false
}

type errorSet map[error]bool

// add panics if err can't be a map's key, as when it holds a slice.
func (s errorSet) add(err error) (wasThere bool) {
	wasThere = s[err]
	s[err] = true
	return wasThere
}

// methodsOf returns the value whose Is, As and Unwrap a search uses for err. Billing's error may hold
// another gap, whose own methods would begin a new search and so miss a loop.
func methodsOf(err error) any {
	if gap, isGap := err.(*gapError); isGap {
		return (*nestedGap)(gap)
	}
	return err
}

// A nestedGap is a gap that does nothing but wrap its cause.
type nestedGap gapError

func (n *nestedGap) Unwrap() error { return n.cause }

func wrappedBy(methods any) []error {
	switch wrapper := methods.(type) {
	case interface{ Unwrap() error }:
		return []error{wrapper.Unwrap()}
	case interface{ Unwrap() []error }:
		return wrapper.Unwrap()
	}
	return nil
}

// wordsOf returns what describe would, but sooner, since every quote of a probe may fail. It makes a
// copy, in case the error's text is in a buffer that billing reuses.
func wordsOf(err error) string {
	if _, formats := err.(fmt.Formatter); !formats {
		if words, ok := safely(error.Error, err); ok {
			return strings.Clone(words)
		}
	}
	return describe(err)
}

// describe prints a value that came from the fee function. Those mustn't go straight to fmt, which
// panics if a value's method panics with another value whose method does.
func describe(value any) string {
	if text, ok := safely(func(value any) string { return fmt.Sprint(value) }, value); ok {
		return text
	}
	return fmt.Sprintf("a %T that can't be printed", value)
}

// safely uses a value that came from the fee function. Anything that's done with one may panic, even
// comparing it, and then the result is zero and ok is false.
func safely[Value, Result any](use func(Value) Result, value Value) (result Result, ok bool) {
	defer func() { recover() }()
	return use(value), true
}
