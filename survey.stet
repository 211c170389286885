// Chooses what billing is asked, retries included, and keeps its answers.

part of parking

// How many more tries may follow a failed quote: for one stay, and for all of them together.
pub data Retries { per_stay: Int = 0, in_all: Int = 0 } where per_stay >= 0 and in_all >= 0

// The times of a stay that billing is to be asked about.
pub data Question { entry: Int, exit: Int }

// Billing's answer about one stay.
pub type Answer = fee(Int) | failed | stop

// The quotes so far. It chooses each question and keeps each answer, but leaves the asking to its
// caller, since Go can't call every fee function from inside a call of C.
pub type Survey {
  grid: Grid,
  shortest_leg: Int,        // in steps, for the search that follows
  retries: Retries,         // `in_all` is what's left.
  rows: List<List<Price>>,  // for the entries that are finished
  row: List<Price>,         // for the next entry's first exits
  retried: Int,             // how many tries of the current stay have failed

  // The gaps that were due another retry when `in_all` had run out: how many, and which.
  short_of_retries: Int = 0,
  short_stays: ProofOnly<SpecSet<Question>> = proof_only(SpecSet<Question>()),
}
  claim @shortest_leg >= 1
  claim @rows.size <= @grid.last_point and 0 <= @retried <= @retries.per_stay
  claim every entry, row in @rows { row.size == @grid.last_exit(entry) - entry }
  claim @row.is_empty() or @rows.size + @row.size < @grid.last_exit(@rows.size)

  claim @short_of_retries == @short_stays.size()
  claim every stay: Question {
    if @short_stays.has(stay) { @price_at(stay.entry, stay.exit) == :gap }
  }

  // The count can't overflow.
  claim @short_of_retries <= @settled_count()
    and @grid.stays_before(@grid.last_point) <= Int.max_value()

pub fn Survey.new(grid: Grid, shortest_leg: Int, retries: Retries) -> Survey {
  require grid.stay_count() <= Int.max_value() and shortest_leg >= 1
  claim result.is_new() and result.grid == grid and result.retries == retries
  claim result.shortest_leg == shortest_leg

  Survey { grid, shortest_leg, retries, rows: [], row: [], retried: 0 }
}

spec fn Survey.is_new(self) -> Bool {
  @rows.is_empty()
    and @row.is_empty()
    and @retried == 0
    and @short_of_retries == 0
    and @short_stays.is_empty()
}

fn Survey.is_finished(self) -> Bool { @rows.size == @grid.last_point }

// Returns the stay whose turn it is.
fn Survey.current(self) -> Stay { Stay { entry: @rows.size, exit: @rows.size + @row.size + 1 } }

// Says that a stay has had its turn.
spec fn Survey.has_settled(self, stay: Stay) -> Bool {
  @grid.has(stay) and comes_before(stay.entry, stay.exit, @rows.size, @current().exit)
}

// Returns none for a stay that hasn't had its turn.
spec fn Survey.price(self, stay: Stay) -> Price? {
  if not @has_settled(stay) { return none }
  column = stay.exit - stay.entry - 1
  if stay.entry < @rows.size { @rows[stay.entry][column] } else { @row[column] }
}

spec fn Survey.price_at(self, entry: Int, exit: Int) -> Price? {
  opaque  // The proof of `ask_billing` is much quicker without the grid's arithmetic.

  if @grid.stay_at(entry, exit) is some(stay) { @price(stay) } else { none }
}

spec fn Survey.has_negative_fee(self) -> Bool {
  any entry: Int, exit: Int { @price_at(entry, exit) is some(:fee(cents)) and cents < 0 }
}

spec fn Survey.settled_count(self) -> Int { @grid.stays_before(@rows.size) + @row.size }

// Says that this is the current stay, or none if there's none.
spec fn Survey.asks(self, next: Question?) -> Bool {
  if next is some(question) {
    not @is_finished()
      and question == @times_of(@current())
      and @grid.stay_at(question.entry, question.exit) is not none
      and @price_at(question.entry, question.exit) is none
  } else {
    @is_finished()
  }
}

// Returns none once each stay has its price.
export fn Survey.question(self) -> Question? {
  claim never panics
  claim @asks(result)

  if @is_finished() { return none }
  @times_of(@current())
}

fn Survey.times_of(self, stay: Stay) -> Question {
  require @grid.has(stay)

  Question { entry: @grid.time_of(stay.entry), exit: @grid.time_of(stay.exit) }
}

// Takes billing's answer to the question, and returns the next one, to save a host a second call.
// After a failure that's the same question, if there's a retry to be had.
export fn Survey.record(edit self, answer: Answer) -> Question? fails Problem {
  require not @is_finished()
  claim never panics
  claim fails == (answer is :stop)
  claim if fails { fails :stopped }
  claim if succeeds { @asks(result) }
  claim @grid == old @grid and @retries.per_stay == old @retries.per_stay

  spec asked = (old self).times_of((old self).current())
  spec wants_retry = answer is :failed and old @retried < old @retries.per_stay
  spec gets_retry = wants_retry and old @retries.in_all > 0
  claim if succeeds and gets_retry {
    result == asked
      and @retried == old @retried + 1
      and @retries.in_all == old @retries.in_all - 1
      and @settled_count() == (old self).settled_count()
  }

  claim if succeeds and not gets_retry {
    @retried == 0
      and @retries.in_all == old @retries.in_all
      and @settled_count() == (old self).settled_count() + 1
      and @price_at(asked.entry, asked.exit) is some(price)
      and answer.is_recorded_as(price)
      and if result is some(next) { comes_before(asked.entry, asked.exit, next.entry, next.exit) }
  }

  claim every entry: Int, exit: Int {
    if gets_retry or entry != asked.entry or exit != asked.exit {
      @price_at(entry, exit) == (old self).price_at(entry, exit)
    }
  }

  spec is_short = wants_retry and not gets_retry
  claim @short_of_retries == old @short_of_retries + if is_short { 1 } else { 0 }
  claim every stay: Question {
    @short_stays.has(stay) == if stay == asked { is_short } else { (old @short_stays).has(stay) }
  }

  match answer {
    :fee(cents) => @settle(:fee(cents))
    :failed if @retried == @retries.per_stay => @settle(:gap)
    :failed if @retries.in_all == 0 => {
      spec given_up = @times_of(@current())
      @settle(:gap)
      @short_stays = proof_only(@short_stays.with_key(given_up))
      @short_of_retries += 1
    }
    :failed => {
      @retried += 1
      @retries.in_all -= 1
    }
    :stop => fail :stopped
  }

  @question()
}

// A fee has to be the one that was quoted, and a gap has to be a failure.
spec fn Answer.is_recorded_as(self, price: Price) -> Bool {
  match price {
    :fee(cents) => self == :fee(cents)
    :gap => self == :failed
  }
}

// Gives the current stay its price, and moves on to the next.
fn Survey.settle(edit self, price: Price) {
  require not @is_finished()
  claim @grid == old @grid and @retries == old @retries and @retried == 0
  claim @short_of_retries == old @short_of_retries and identical(@short_stays, old @short_stays)
  claim @settled_count() == (old self).settled_count() + 1 <= @grid.stays_before(@grid.last_point)
  claim every stay: Stay {
    @price(stay) == if stay == (old self).current() { some(price) } else { (old self).price(stay) }
  }

  stay = @current()
  last_exit = @grid.last_exit(stay.entry)
  @retried = 0

  // A short row that just grew would take several times the memory, and be slower to free.
  if @row.is_empty() { @row.reserve_exact(last_exit - stay.entry) }
  @row.push(price)
  if stay.exit == last_exit { @rows.push(replace(edit @row, [])) }
}

pub fn Survey.into_quotes(take self) -> Quotes {
  require @is_finished()
  claim result.grid == @grid
  claim every entry: Int, exit: Int {
    @price_at(entry, exit)
      == if @grid.stay_at(entry, exit) is some(stay) { some(result.price(stay)) } else { none }
  }

  claim if result.has_negative_fee() { @has_negative_fee() }

  prove every stay: Stay {
    if @grid.has(stay) {
      @price_at(@grid.time_of(stay.entry), @grid.time_of(stay.exit)) == @price(stay)
    }
  }

  Quotes(@grid, @rows)
}
