// A whole probe in Stet, which is what the proofs about billing are of. It takes the steps that
// parking.stet and survey.stet export. Go never calls it, and takes the same steps by a loop of its
// own, in go/billing.go.

part of parking

// Calls `quote` with the entry and exit time of each stay on the grid, and again for each retry.
// Retries only use the quotes that `most_stays` leaves over, after one for each stay. The search
// that follows calls `should_stop` very often, so that has to be quick.
//
// No host calls this, but it has to stay exported. That's what makes its proofs cover a host's
// closures. Otherwise they'd cover only closures with no effects, and not billing that fails one
// try and answers the next.
export fn probe(
  settings: Settings,
  quote: fn(Int, Int) -> Answer,
  should_stop: fn() -> Bool,
) -> Report fails Problem {
  claim never panics

  // The report is about the stays that the caller chose, and has the caller's shortest leg.
  claim every entry: Int, exit: Int {
    if succeeds {
      (result.price(entry, exit) is not none) == settings.includes(entry, exit)
    }
  }

  claim every entry: Int, exit: Int {
    if succeeds and settings.includes(entry, exit) {
      result.is_long_enough(entry, exit) == (exit - entry >= settings.shortest_leg)
    }
  }

  // Billing is asked about those stays and no others, until it says to stop.
  claim before call_billing(entry, exit) { settings.includes(entry, exit) }
  claim before call_billing { call_billing never returned :stop }

  // A stay gets one try, and no more retries than the caller chose.
  claim before call_billing(entry, exit) {
    call_billing(entry, exit).calls.size <= settings.retries
  }

  // The stays come in order, so a retry comes before the next stay.
  claim before call_billing(entry, exit) { is_next(entry, exit) }

  // The harm would be asking again about a stay that has a fee, and perhaps getting another.
  claim before call_billing(entry, exit) { call_billing(entry, exit) never returned :fee(_) }

  // A stay is only given up on when it has had all of its tries, or the limit has none to spare.
  claim if succeeds and call_billing.calls.size < settings.most_stays {
    gave_up_on_none_early(settings.retries)
  }

  // The report counts just the gaps that got fewer retries than the caller chose.
  claim if succeeds {
    any short: SpecSet<Question> {
      short.size() == result.gaps_short_of_retries() and every stay: Question {
        short.has(stay)
          == (result.price(stay.entry, stay.exit) == :gap
            and call_billing(stay.entry, stay.exit).calls.size <= settings.retries)
      }
    }
  }

  // The harm would be blaming billing for a gap, when a higher limit would have tried it again.
  claim if succeeds and result.gaps_short_of_retries() == 0 {
    gave_up_on_none_early(settings.retries)
  }

  // The harm would be more quotes than the caller allowed, or any for a grid that's too large.
  claim call_billing.calls.size <= max(0, settings.most_stays)
  claim before call_billing { settings.stay_count() <= settings.most_stays }

  // A grid is refused for its size only if it's really too large, and with its true count.
  claim if fails :too_many_stays(count) {
    settings.stay_count() > settings.most_stays
      and if count is some(stays) {
        stays == settings.stay_count()
      } else {
        settings.stay_count() > Int.max_value()
      }
  }

  // Each price is billing's answer about that stay.
  claim every entry: Int, exit: Int {
    if succeeds and result.price(entry, exit) is some(price) {
      any call_billing(from, to) returned answer {
        from == entry and to == exit and answer.is_recorded_as(price)
      }
    }
  }

  // The harm would be a gap, or another fee, for a stay that billing gave a fee for.
  claim if succeeds {
    every call_billing(entry, exit) returned answer {
      if answer is :fee(cents) { result.price(entry, exit) == :fee(cents) }
    }
  }

  // The harm would be a failed quote that passes for free parking, or for any other fee.
  claim if succeeds {
    every call_billing(entry, exit) returned answer {
      if answer is :failed and call_billing(entry, exit) never returned :fee(_) {
        result.price(entry, exit) == :gap
      }
    }
  }

  // It takes bad settings, a stop or a negative fee to make a probe fail.
  claim if succeeds { settings.is_valid() and not was_stopped() }

  // The harm would be a search that was stopped and passes for a finished one.
  claim if was_stopped() { fails :stopped }

  claim if settings.is_valid() and not was_stopped() {
    succeeds or fails :saving_too_large and any call_billing returned :fee(cents) { cents < 0 }
  }

  var survey = begin_probe(settings)

  survey.ask_billing(quote)
  spec short = survey.short_stays
  report = finish_probe(survey, should_stop)

  // This names the set that the claim about the count asks for.
  prove short.size() == report.gaps_short_of_retries()
  report
}

// Puts each question to `quote`. Go has this same loop, in go/billing.go.
pub fn Survey.ask_billing(edit self, quote: fn(Int, Int) -> Answer) fails Problem {
  proved require @is_new()
  spec grid = old @grid
  spec retries = old @retries
  claim @grid == grid
  claim if succeeds { @is_finished() }

  // Each price is an answer of billing's, and each fee is kept as a price.
  claim if succeeds { @has_only_answers() and @keeps_each_fee(none) }

  // This follows from those, but `probe` would take a long search to see it.
  claim if succeeds and @has_negative_fee() {
    any call_billing returned :fee(cents) { cents < 0 }
  }

  // Nothing is asked off the grid, out of order, too often, after a fee or after a stop.
  claim before call_billing(entry, exit) { grid.stay_at(entry, exit) is not none }
  claim before call_billing(entry, exit) { is_next(entry, exit) }
  claim before call_billing(entry, exit) {
    call_billing(entry, exit).calls.size <= retries.per_stay
  }

  claim before call_billing(entry, exit) { call_billing(entry, exit) never returned :fee(_) }
  claim before call_billing { call_billing never returned :stop }

  // Retries go on for as long as there are any to be had.
  spec most_quotes = grid.stays_before(grid.last_point) + retries.in_all
  claim call_billing.calls.size <= most_quotes
  claim if succeeds and call_billing.calls.size < most_quotes {
    gave_up_on_none_early(retries.per_stay)
  }

  claim if succeeds { @knows_the_short_gaps() }
  claim if succeeds and @short_of_retries == 0 { gave_up_on_none_early(retries.per_stay) }

  claim fails == (call_billing returned :stop)
  claim if fails { fails :stopped }

  var next = @question()
  while next is some(question) {
    invariant @grid == grid and @retries.per_stay == retries.per_stay and @asks(next)
    invariant call_billing.calls.size == @settled_count() + retries.in_all - @retries.in_all
    invariant @has_only_answers() and @keeps_each_fee(next)
    invariant @knows_the_short_gaps()
    invariant @retries.in_all == 0 or @short_of_retries == 0
    invariant if next is some(due) {
      call_billing(due.entry, due.exit).calls.size == @retried
        and call_billing(due.entry, due.exit) never returned :fee(_)
        and is_next(due.entry, due.exit)
    }

    prove @settled_count() < grid.stays_before(grid.last_point) by {
      stays_before_are_some_of_all(grid, @rows.size + 1)
    }

    next = @record(call_billing(question.entry, question.exit, quote))
  }

  // Without these steps, the proofs about retries take a long search.
  prove @settled_count() == grid.stays_before(grid.last_point)
  prove every entry: Int, exit: Int {
    if @price_at(entry, exit) is some(:fee(_)) { call_billing(entry, exit) returned :fee(_) }
  }

  prove if @short_of_retries == 0 {
    every stay: Question { not @short_stays.has(stay) }
  }
}

// A claim can't name the calls of a closure, so they all go through here.
fn call_billing(entry: Int, exit: Int, quote: fn(Int, Int) -> Answer) -> Answer {
  quote(entry, exit)
}

spec fn was_stopped() -> Bool { call_billing returned :stop or stops.check_for_stop failed _ }

// Says that each price so far is an answer that billing gave about that stay.
spec fn Survey.has_only_answers(self) -> Bool {
  every entry: Int, exit: Int {
    if @price_at(entry, exit) is some(price) {
      any call_billing(from, to) returned answer {
        from == entry and to == exit and answer.is_recorded_as(price)
      }
    }
  }
}

// Says that each answer so far is kept, unless it's a failure. Only the next stay has no price yet.
spec fn Survey.keeps_each_fee(self, next: Question?) -> Bool {
  every call_billing(entry, exit) returned answer {
    if @price_at(entry, exit) is some(price) {
      answer.is_kept_in(price)
    } else {
      next == Question { entry, exit }
    }
  }
}

// Says that if this answer is a fee, it's the price.
spec fn Answer.is_kept_in(self, price: Price) -> Bool {
  if self is :fee(cents) { price == :fee(cents) }
}

// Says that a gap is in `short_stays` unless it had all of its tries.
spec fn Survey.knows_the_short_gaps(self) -> Bool {
  every entry: Int, exit: Int {
    if @price_at(entry, exit) == :gap {
      if @short_stays.has(Question { entry, exit }) {
        call_billing(entry, exit).calls.size <= @retries.per_stay
      } else {
        call_billing(entry, exit).calls.size == @retries.per_stay + 1
      }
    }
  }
}

// Says that no stay that comes after this one has been asked about.
spec fn is_next(entry: Int, exit: Int) -> Bool {
  every call_billing(from, to) returned _ { comes_before(from, to, entry, exit + 1) }
}

// Says that each stay that was asked about got a fee, or else had all of its retries.
spec fn gave_up_on_none_early(retries: Int) -> Bool {
  every call_billing(entry, exit) returned _ {
    call_billing(entry, exit) returned :fee(_)
      or call_billing(entry, exit).calls.size == retries + 1
  }
}
