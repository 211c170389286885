package parking

// #include "lib/parking.h"
import "C"

import (
	"context"
	"errors"
	"time"
)

// A prober puts the library's questions to billing.
type prober struct {
	ctx      context.Context
	fee      FeeFunc
	location *time.Location
}

// answerAll is the loop of Survey.ask_billing in probe.stet, and has to stay the same as that for the
// proofs to apply. Billing is called between calls of the library, and never back from inside one.
// There its goroutine would be locked to a thread, which is fatal to some code, such as iter.Pull's.
func (p *prober) answerAll(heap *C.parking_Heap, survey *C.parking_Survey) (gapsInOrder, error) {
	// C is given the addresses of these, so inside the loop they'd be allocated for each quote.
	var answer C.parking_Answer
	var recorded C.parking_QuestionOrNoneOrProblem

	var gaps gapsInOrder
	var next C.parking_QuestionOrNone
	err := attempt(func() C.parking_TryStatus { return C.parking_try_Survey_question(heap, survey, &next) })
	if err != nil {
		return nil, err
	}
	for next.is_some {
		stay := next.value
		var failure error
		answer, failure = p.answer(stay)
		err = attempt(func() C.parking_TryStatus {
			return C.parking_try_Survey_record(heap, survey, &answer, &recorded)
		})
		if err != nil {
			return nil, err
		}
		if recorded.kind != C.parking_QuestionOrNoneOrProblem_ok {
			return nil, p.ctx.Err() // It only fails for a stop.
		}
		next = *payload[C.parking_QuestionOrNone](&recorded.anon0)
		if willRetry := next.is_some && next.value == stay; failure != nil && !willRetry {
			gaps = append(gaps, gap{stay, failure, wordsOf(failure)})
		}
	}
	return gaps, nil
}

// answer also returns billing's error, if that's the answer.
func (p *prober) answer(stay C.parking_Question) (C.parking_Answer, error) {
	if p.ctx.Err() != nil {
		return C.parking_Answer{kind: C.parking_Answer_stop}, nil
	}
	fee, err := p.quote(stay.entry, stay.exit)
	if err != nil {
		if p.ctx.Err() != nil {
			// The cancellation may be why it failed, and then it's no gap in the prices.
			return C.parking_Answer{kind: C.parking_Answer_stop}, nil
		}
		return C.parking_Answer{kind: C.parking_Answer_failed}, err
	}
	answer := C.parking_Answer{kind: C.parking_Answer_fee}
	*payload[Cents](&answer.anon0) = fee
	return answer, nil
}

// quote turns a panic into an error.
func (p *prober) quote(entry, exit C.int64_t) (fee Cents, err error) {
	returned := false
	defer func() {
		if cause := recover(); !returned {
			err = errors.New("the fee function panicked: " + describe(cause))
		}
	}()
	fee, err = p.fee(timeIn(p.location, entry), timeIn(p.location, exit))
	returned = true
	return fee, err
}
