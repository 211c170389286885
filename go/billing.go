package parking

// #include "lib/parking.h"
import "C"

import (
	"context"
	"errors"
)

// A prober puts the library's questions to billing.
type prober struct {
	ctx    context.Context
	fee    FeeFunc
	report *Report

	lastFailed bool // whether the latest try did
}

// answerAll is the loop of Survey.ask_billing in survey.stet, and has to stay the same as that for the
// proofs to apply. Billing is called between calls of the library, and never back from inside one.
// There its goroutine would be locked to a thread, which is fatal to some code, such as iter.Pull's.
func (p *prober) answerAll(heap *C.parking_Heap, survey *C.parking_Survey) error {
	var answer C.parking_Answer
	var recorded C.parking_QuestionOrNoneOrProblem
	next := payload[C.parking_QuestionOrNone](&recorded.anon0)
	err := attempt(func() C.parking_TryStatus { return C.parking_try_Survey_question(heap, survey, next) })
	for err == nil && next.is_some {
		answer = p.answer(next.value.entry, next.value.exit)
		err = attempt(func() C.parking_TryStatus {
			return C.parking_try_Survey_record(heap, survey, &answer, &recorded)
		})
		if err == nil && recorded.kind != C.parking_QuestionOrNoneOrProblem_ok {
			return p.ctx.Err() // It only fails for a stop.
		}
	}
	return err
}

func (p *prober) answer(entry, exit C.int64_t) C.parking_Answer {
	if p.ctx.Err() != nil {
		return C.parking_Answer{kind: C.parking_Answer_stop}
	}
	fee, err := p.quote(entry, exit)
	if err != nil {
		if p.ctx.Err() != nil {
			// The cancellation may be why it failed, and then it's no gap in the prices.
			return C.parking_Answer{kind: C.parking_Answer_stop}
		}
		p.report.failures[[2]C.int64_t{entry, exit}] = err
		p.lastFailed = true
		return C.parking_Answer{kind: C.parking_Answer_failed}
	}
	if p.lastFailed {
		// This may be a retry, and then the report mustn't keep the stay's earlier error.
		delete(p.report.failures, [2]C.int64_t{entry, exit})
		p.lastFailed = false
	}
	answer := C.parking_Answer{kind: C.parking_Answer_fee}
	*payload[Cents](&answer.anon0) = fee
	return answer
}

// quote turns a panic into an error.
func (p *prober) quote(entry, exit C.int64_t) (fee Cents, err error) {
	returned := false
	defer func() {
		if cause := recover(); !returned {
			err = errors.New("the fee function panicked: " + describe(cause))
		}
	}()
	fee, err = p.fee(p.report.time(entry), p.report.time(exit))
	returned = true
	return fee, err
}
