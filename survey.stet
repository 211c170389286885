// Chooses what billing is asked, retries included, and keeps its answers.

part of parking

// How many more tries may follow a failed quote: for one stay, and for all of them together.
pub data Retries { per_stay: Int = 0, in_all: Int = 0 } where per_stay >= 0 and in_all >= 0

// The times of a stay that billing is to be asked about.
pub data Question { entry: Int, exit: Int }

// The quotes so far. It chooses each question and keeps each answer, but leaves the asking to its
// caller, since Go can't call every fee function from inside a call of C.
pub type Survey {
  grid: Grid,
  retries: Retries,         // `in_all` is what's left.
  rows: List<List<Price>>,  // for the entries that are finished
  row: List<Price>,         // for the next entry's first exits
  retried: Int,             // how many tries of the current stay have failed
}
  claim @rows.size <= @grid.last_point and 0 <= @retried <= @retries.per_stay
  claim every entry, row in @rows { row.size == @grid.last_exit(entry) - entry }
  claim @row.is_empty() or @rows.size + @row.size < @grid.last_exit(@rows.size)

pub fn Survey.new(grid: Grid, retries: Retries) -> Survey {
  Survey { grid, retries, rows: [], row: [], retried: 0 }
}

fn Survey.is_finished(self) -> Bool { @rows.size == @grid.last_point }

// Stays take their turns in order of entry and then of exit.
fn Survey.current(self) -> Stay { Stay { entry: @rows.size, exit: @rows.size + @row.size + 1 } }

// Returns none once each stay has its price.
export fn Survey.question(self) -> Question? {
  if @is_finished() { return none }
  stay = @current()
  Question { entry: @grid.time_of(stay.entry), exit: @grid.time_of(stay.exit) }
}

// Takes billing's answer to the question, and returns the next one, to save a host a second call.
// After a failure that's the same question, if there's a retry to be had.
export fn Survey.record(edit self, answer: Answer) -> Question? fails Problem {
  require not @is_finished()

  match answer {
    :fee(cents) => @settle(:fee(cents))
    :failed if @retried < @retries.per_stay and @retries.in_all > 0 => {
      @retried += 1
      @retries.in_all -= 1
    }
    :failed => @settle(:gap)
    :stop => fail :stopped
  }

  @question()
}

// Gives the current stay its price, and moves on to the next.
fn Survey.settle(edit self, price: Price) {
  require not @is_finished()

  stay = @current()
  @retried = 0
  @row.push(price)
  if stay.exit == @grid.last_exit(stay.entry) { @rows.push(replace(edit @row, [])) }
}

pub fn Survey.into_quotes(take self) -> Quotes {
  require @is_finished()

  Quotes(@grid, @rows)
}

// Puts each question to `quote`. Go has this same loop, in go/billing.go.
pub fn Survey.ask_billing(edit self, quote: fn(Int, Int) -> Answer) fails Problem {
  var next = @question()
  while next is some(question) {
    next = @record(call_billing(question.entry, question.exit, quote))
  }
}

// A claim can't name the calls of a closure, so they all go through here.
fn call_billing(entry: Int, exit: Int, quote: fn(Int, Int) -> Answer) -> Answer {
  quote(entry, exit)
}

// Says that billing was asked about this stay, by its times, and that the price is its answer.
spec fn was_quoted(grid: Grid, stay: Stay, price: Price) -> Bool {
  any call_billing(entry, exit) returned answer {
    grid.is_at(stay, entry, exit) and price.records(answer)
  }
}

// Says that no stay that comes after this one has been asked about.
spec fn is_next(entry: Int, exit: Int) -> Bool {
  every call_billing(from, to) returned _ { from < entry or from == entry and to <= exit }
}

// Says that each stay that was asked about got a fee, or else had all of its retries.
spec fn gave_up_on_none_early(retries: Int) -> Bool {
  every call_billing(entry, exit) returned _ {
    call_billing(entry, exit) returned :fee(_)
      or call_billing(entry, exit).calls.size == retries + 1
  }
}
