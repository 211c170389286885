package parking

import "fmt"

// A gapError wraps both ErrGap and the fee function's error.
type gapError struct {
	text  string
	cause error
}

func newGapError(cause error) error {
	return &gapError{ErrGap.Error() + ": " + describe(cause), cause}
}

func (g *gapError) Error() string   { return g.text }
func (g *gapError) Unwrap() []error { return []error{ErrGap, g.cause} }

// describe prints a value that came from the fee function. Those mustn't go straight to fmt, which
// panics if a value's method panics with another value whose method does.
func describe(value any) (text string) {
	returned := false
	defer func() {
		if recover(); !returned {
			text = fmt.Sprintf("a %T that can't be printed", value)
		}
	}()
	text = fmt.Sprint(value)
	returned = true
	return text
}
