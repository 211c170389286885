// Chooses what billing is asked, retries included, and keeps its answers.

part of parking

// How many more tries may follow a failed quote: for one stay, and for all of them together.
pub data Retries { per_stay: Int = 0, in_all: Int = 0 } where per_stay >= 0 and in_all >= 0

// The times of a stay that billing is to be asked about.
pub data Question { entry: Int, exit: Int }

// The quotes so far. It chooses each question and keeps each answer, but leaves the asking to its
// caller, since Go can't call every fee function from inside a call of C.
pub type Survey {
  grid: Grid,
  retries: Retries,         // `in_all` is what's left.
  rows: List<List<Price>>,  // for the entries that are finished
  row: List<Price>,         // for the next entry's first exits
  retried: Int,             // how many tries of the current stay have failed
}
  claim @rows.size <= @grid.last_point and 0 <= @retried <= @retries.per_stay
  claim every entry, row in @rows { row.size == @grid.last_exit(entry) - entry }
  claim @row.is_empty() or @rows.size + @row.size < @grid.last_exit(@rows.size)

pub fn Survey.new(grid: Grid, retries: Retries) -> Survey {
  claim result.is_new() and result.grid == grid and result.retries == retries

  Survey { grid, retries, rows: [], row: [], retried: 0 }
}

spec fn Survey.is_new(self) -> Bool { @rows.is_empty() and @row.is_empty() and @retried == 0 }

fn Survey.is_finished(self) -> Bool { @rows.size == @grid.last_point }

// Stays take their turns in order of entry and then of exit.
fn Survey.current(self) -> Stay { Stay { entry: @rows.size, exit: @rows.size + @row.size + 1 } }

// Says that a stay has had its turn.
spec fn Survey.has_settled(self, stay: Stay) -> Bool {
  @grid.has(stay)
    and (stay.entry < @rows.size or stay.entry == @rows.size and stay.exit < @current().exit)
}

// Returns none for a stay that hasn't had its turn.
spec fn Survey.price(self, stay: Stay) -> Price? {
  if not @has_settled(stay) { return none }
  column = stay.exit - stay.entry - 1
  if stay.entry < @rows.size { @rows[stay.entry][column] } else { @row[column] }
}

spec fn Survey.has_negative_fee(self) -> Bool {
  any stay: Stay { @price(stay) is some(:fee(cents)) and cents < 0 }
}

spec fn Survey.settled_count(self) -> Int { @grid.stays_before(@rows.size) + @row.size }

spec fn Survey.asks(self, next: Question?) -> Bool {
  if next is some(question) {
    not @is_finished() and @grid.is_at(@current(), question.entry, question.exit)
  } else {
    @is_finished()
  }
}

// Returns none once each stay has its price.
export fn Survey.question(self) -> Question? {
  claim never panics
  claim @asks(result)

  if @is_finished() { return none }
  stay = @current()
  Question { entry: @grid.time_of(stay.entry), exit: @grid.time_of(stay.exit) }
}

// Takes billing's answer to the question, and returns the next one, to save a host a second call.
// After a failure that's the same question, if there's a retry to be had.
export fn Survey.record(edit self, answer: Answer) -> Question? fails Problem {
  require not @is_finished()
  claim never panics
  claim fails == (answer is :stop)
  claim if fails { fails :stopped }
  claim if succeeds { @asks(result) }

  match answer {
    :fee(cents) => @settle(:fee(cents))
    :failed if @retried < @retries.per_stay and @retries.in_all > 0 => {
      @retried += 1
      @retries.in_all -= 1
    }
    :failed => @settle(:gap)
    :stop => fail :stopped
  }

  @question()
}

// Gives the current stay its price, and moves on to the next.
fn Survey.settle(edit self, price: Price) {
  require not @is_finished()
  claim @grid == old @grid and @retries == old @retries and @retried == 0
  claim @settled_count() == (old self).settled_count() + 1
  claim every stay: Stay {
    @price(stay) == if stay == (old self).current() { some(price) } else { (old self).price(stay) }
  }

  stay = @current()
  @retried = 0
  @row.push(price)
  if stay.exit == @grid.last_exit(stay.entry) { @rows.push(replace(edit @row, [])) }
}

pub fn Survey.into_quotes(take self) -> Quotes {
  require @is_finished()
  claim result.grid == @grid
  claim every stay: Stay {
    if @grid.has(stay) { @price(stay) == result.price(stay) }
  }

  Quotes(@grid, @rows)
}

// Puts each question to `quote`. Go has this same loop, in go/billing.go.
pub fn Survey.ask_billing(edit self, quote: fn(Int, Int) -> Answer) fails Problem {
  proved require @is_new()
  spec grid = old @grid
  spec retries = old @retries
  claim @grid == grid
  claim if succeeds { @is_finished() }

  // Each price is an answer of billing's, and each fee is kept as a price.
  claim if succeeds { @has_only_answers() and @keeps_each_fee() }

  // This follows from those, but `probe` would take a long search to see it.
  claim if succeeds and @has_negative_fee() {
    any call_billing returned :fee(cents) { cents < 0 }
  }

  // Nothing is asked off the grid, out of order, too often, after a fee or after a stop.
  claim before call_billing(entry, exit) { grid.stay_at(entry, exit) is not none }
  claim before call_billing(entry, exit) { is_next(entry, exit) }
  claim before call_billing(entry, exit) {
    call_billing(entry, exit).calls.size <= retries.per_stay
  }

  claim before call_billing(entry, exit) { call_billing(entry, exit) never returned :fee(_) }
  claim before call_billing { call_billing never returned :stop }

  // Retries go on for as long as there are any to be had.
  spec most_quotes = grid.stays_before(grid.last_point) + retries.in_all
  claim call_billing.calls.size <= most_quotes
  claim if succeeds and call_billing.calls.size < most_quotes {
    gave_up_on_none_early(retries.per_stay)
  }

  claim fails == (call_billing returned :stop)
  claim if fails { fails :stopped }

  var next = @question()
  while next is some(question) {
    invariant @grid == grid and @retries.per_stay == retries.per_stay and @asks(next)
    invariant call_billing never returned :stop
    invariant call_billing.calls.size == @settled_count() + retries.in_all - @retries.in_all
    invariant @has_only_answers() and @keeps_each_fee()
    invariant every entry: Int, exit: Int {
      if grid.stay_at(entry, exit) is some(stay) and @price(stay) is none {
        call_billing(entry, exit).calls.size == if stay == @current() { @retried } else { 0 }
      }
    }

    invariant every call_billing(entry, exit) returned _ {
      if @retries.in_all > 0 and grid.stay_at(entry, exit) is some(stay) and @has_settled(stay) {
        call_billing(entry, exit) returned :fee(_)
          or call_billing(entry, exit).calls.size == retries.per_stay + 1
      }
    }

    next = @record(call_billing(question.entry, question.exit, quote))
  }
}

// A claim can't name the calls of a closure, so they all go through here.
fn call_billing(entry: Int, exit: Int, quote: fn(Int, Int) -> Answer) -> Answer {
  quote(entry, exit)
}

spec fn Survey.has_only_answers(self) -> Bool {
  every stay: Stay {
    if @price(stay) is some(price) { was_quoted(@grid, stay, price) }
  }
}

// Says that each answer so far is kept, unless it's a failure. The current stay has had only those.
spec fn Survey.keeps_each_fee(self) -> Bool {
  every call_billing(entry, exit) returned answer {
    @grid.stay_at(entry, exit) is some(stay)
      and if @price(stay) is some(price) {
        price.keeps(answer)
      } else {
        stay == @current() and answer is :failed
      }
  }
}

// Says that billing was asked about this stay, by its times, and that the price is its answer.
spec fn was_quoted(grid: Grid, stay: Stay, price: Price) -> Bool {
  any call_billing(entry, exit) returned answer {
    grid.is_at(stay, entry, exit) and price.records(answer)
  }
}

// Says that no stay that comes after this one has been asked about.
spec fn is_next(entry: Int, exit: Int) -> Bool {
  every call_billing(from, to) returned _ { from < entry or from == entry and to <= exit }
}

// Says that each stay that was asked about got a fee, or else had all of its retries.
spec fn gave_up_on_none_early(retries: Int) -> Bool {
  every call_billing(entry, exit) returned _ {
    call_billing(entry, exit) returned :fee(_)
      or call_billing(entry, exit).calls.size == retries + 1
  }
}
