// Chooses what billing is asked, retries included, and keeps its answers.

part of parking

// How many more tries may follow a failed quote: for one stay, and for all of them together.
pub data Retries { per_stay: Int = 0, in_all: Int = 0 } where per_stay >= 0 and in_all >= 0

// The times of a stay that billing is to be asked about.
pub data Question { entry: Int, exit: Int }

// The quotes so far. It chooses each question and keeps each answer, but leaves the asking to its
// caller, since Go can't call every fee function from inside a call of C.
pub type Survey {
  grid: Grid,
  retries: Retries,         // `in_all` is what's left.
  rows: List<List<Price>>,  // for the entries that are finished
  row: List<Price>,         // for the next entry's first exits
  retried: Int,             // how many tries of the current stay have failed

  // The gaps that were due another retry when `in_all` had run out: how many, and which.
  short_of_retries: Int = 0,
  short_stays: ProofOnly<SpecSet<Question>> = proof_only(SpecSet<Question>()),
}
  claim @rows.size <= @grid.last_point and 0 <= @retried <= @retries.per_stay
  claim every entry, row in @rows { row.size == @grid.last_exit(entry) - entry }
  claim @row.is_empty() or @rows.size + @row.size < @grid.last_exit(@rows.size)

  claim @short_of_retries == @short_stays.size()
  claim every stay: Question {
    if @short_stays.has(stay) { @price_at(stay.entry, stay.exit) == :gap }
  }

  // The count can't overflow.
  claim @short_of_retries <= @settled_count()
    and @grid.stays_before(@grid.last_point) <= Int.max_value()

pub fn Survey.new(grid: Grid, retries: Retries) -> Survey {
  require grid.stay_count() <= Int.max_value()
  claim result.is_new() and result.grid == grid and result.retries == retries

  Survey { grid, retries, rows: [], row: [], retried: 0 }
}

spec fn Survey.is_new(self) -> Bool {
  @rows.is_empty()
    and @row.is_empty()
    and @retried == 0
    and @short_of_retries == 0
    and @short_stays.is_empty()
}

fn Survey.is_finished(self) -> Bool { @rows.size == @grid.last_point }

// Stays take their turns in order of entry and then of exit.
fn Survey.current(self) -> Stay { Stay { entry: @rows.size, exit: @rows.size + @row.size + 1 } }

// Says that a stay has had its turn.
spec fn Survey.has_settled(self, stay: Stay) -> Bool {
  @grid.has(stay)
    and (stay.entry < @rows.size or stay.entry == @rows.size and stay.exit < @current().exit)
}

// Returns none for a stay that hasn't had its turn.
spec fn Survey.price(self, stay: Stay) -> Price? {
  if not @has_settled(stay) { return none }
  column = stay.exit - stay.entry - 1
  if stay.entry < @rows.size { @rows[stay.entry][column] } else { @row[column] }
}

spec fn Survey.price_at(self, entry: Int, exit: Int) -> Price? {
  opaque  // The proof of `ask_billing` is much quicker without the grid's arithmetic.

  if @grid.stay_at(entry, exit) is some(stay) { @price(stay) } else { none }
}

spec fn Survey.has_negative_fee(self) -> Bool {
  any entry: Int, exit: Int { @price_at(entry, exit) is some(:fee(cents)) and cents < 0 }
}

spec fn Survey.settled_count(self) -> Int { @grid.stays_before(@rows.size) + @row.size }

// Says that this is the current stay, or none if there's none.
spec fn Survey.asks(self, next: Question?) -> Bool {
  if next is some(question) {
    not @is_finished()
      and question == @times_of(@current())
      and @grid.stay_at(question.entry, question.exit) is not none
      and @price_at(question.entry, question.exit) is none
  } else {
    @is_finished()
  }
}

// Returns none once each stay has its price.
export fn Survey.question(self) -> Question? {
  claim never panics
  claim @asks(result)

  if @is_finished() { return none }
  @times_of(@current())
}

fn Survey.times_of(self, stay: Stay) -> Question {
  require @grid.has(stay)

  Question { entry: @grid.time_of(stay.entry), exit: @grid.time_of(stay.exit) }
}

// Takes billing's answer to the question, and returns the next one, to save a host a second call.
// After a failure that's the same question, if there's a retry to be had.
export fn Survey.record(edit self, answer: Answer) -> Question? fails Problem {
  require not @is_finished()
  claim never panics
  claim fails == (answer is :stop)
  claim if fails { fails :stopped }
  claim if succeeds { @asks(result) }
  claim @grid == old @grid and @retries.per_stay == old @retries.per_stay

  spec asked = (old self).times_of((old self).current())
  spec wants_retry = answer is :failed and old @retried < old @retries.per_stay
  spec gets_retry = wants_retry and old @retries.in_all > 0
  claim if succeeds and gets_retry {
    result == asked
      and @retried == old @retried + 1
      and @retries.in_all == old @retries.in_all - 1
      and @settled_count() == (old self).settled_count()
  }

  claim if succeeds and not gets_retry {
    @retried == 0
      and @retries.in_all == old @retries.in_all
      and @settled_count() == (old self).settled_count() + 1
      and @price_at(asked.entry, asked.exit) is some(price)
      and price.records(answer)
      and if result is some(next) { asked.is_before(next) }
  }

  claim every entry: Int, exit: Int {
    if gets_retry or entry != asked.entry or exit != asked.exit {
      @price_at(entry, exit) == (old self).price_at(entry, exit)
    }
  }

  spec is_short = wants_retry and not gets_retry
  claim @short_of_retries == old @short_of_retries + if is_short { 1 } else { 0 }
  claim every stay: Question {
    @short_stays.has(stay) == if stay == asked { is_short } else { (old @short_stays).has(stay) }
  }

  match answer {
    :fee(cents) => @settle(:fee(cents))
    :failed if @retried == @retries.per_stay => @settle(:gap)
    :failed if @retries.in_all == 0 => {
      spec given_up = @times_of(@current())
      @settle(:gap)
      @short_stays = proof_only(@short_stays.with_key(given_up))
      @short_of_retries += 1
    }
    :failed => {
      @retried += 1
      @retries.in_all -= 1
    }
    :stop => fail :stopped
  }

  @question()
}

// Gives the current stay its price, and moves on to the next.
fn Survey.settle(edit self, price: Price) {
  require not @is_finished()
  claim @grid == old @grid and @retries == old @retries and @retried == 0
  claim @short_of_retries == old @short_of_retries and identical(@short_stays, old @short_stays)
  claim @settled_count() == (old self).settled_count() + 1 <= @grid.stays_before(@grid.last_point)
  claim every stay: Stay {
    @price(stay) == if stay == (old self).current() { some(price) } else { (old self).price(stay) }
  }

  stay = @current()
  last_exit = @grid.last_exit(stay.entry)
  @retried = 0

  // A short row that just grew would take several times the memory, and be slower to free.
  if @row.is_empty() { @row.reserve_exact(last_exit - stay.entry) }
  @row.push(price)
  if stay.exit == last_exit { @rows.push(replace(edit @row, [])) }
}

pub fn Survey.into_quotes(take self) -> Quotes {
  require @is_finished()
  claim result.grid == @grid
  claim every entry: Int, exit: Int {
    @price_at(entry, exit)
      == if @grid.stay_at(entry, exit) is some(stay) { some(result.price(stay)) } else { none }
  }

  claim if result.has_negative_fee() { @has_negative_fee() }

  prove every stay: Stay {
    if @grid.has(stay) {
      @price_at(@grid.time_of(stay.entry), @grid.time_of(stay.exit)) == @price(stay)
    }
  }

  Quotes(@grid, @rows)
}

// Puts each question to `quote`. Go has this same loop, in go/billing.go.
pub fn Survey.ask_billing(edit self, quote: fn(Int, Int) -> Answer) fails Problem {
  proved require @is_new()
  spec grid = old @grid
  spec retries = old @retries
  claim @grid == grid
  claim if succeeds { @is_finished() }

  // Each price is an answer of billing's, and each fee is kept as a price.
  claim if succeeds { @has_only_answers() and @keeps_each_fee(none) }

  // This follows from those, but `probe` would take a long search to see it.
  claim if succeeds and @has_negative_fee() {
    any call_billing returned :fee(cents) { cents < 0 }
  }

  // Nothing is asked off the grid, out of order, too often, after a fee or after a stop.
  claim before call_billing(entry, exit) { grid.stay_at(entry, exit) is not none }
  claim before call_billing(entry, exit) { is_next(entry, exit) }
  claim before call_billing(entry, exit) {
    call_billing(entry, exit).calls.size <= retries.per_stay
  }

  claim before call_billing(entry, exit) { call_billing(entry, exit) never returned :fee(_) }
  claim before call_billing { call_billing never returned :stop }

  // Retries go on for as long as there are any to be had.
  spec most_quotes = grid.stays_before(grid.last_point) + retries.in_all
  claim call_billing.calls.size <= most_quotes
  claim if succeeds and call_billing.calls.size < most_quotes {
    gave_up_on_none_early(retries.per_stay)
  }

  claim if succeeds { @knows_the_short_gaps() }
  claim if succeeds and @short_of_retries == 0 { gave_up_on_none_early(retries.per_stay) }

  claim fails == (call_billing returned :stop)
  claim if fails { fails :stopped }

  var next = @question()
  while next is some(question) {
    invariant @grid == grid and @retries.per_stay == retries.per_stay and @asks(next)
    invariant call_billing.calls.size == @settled_count() + retries.in_all - @retries.in_all
    invariant @has_only_answers() and @keeps_each_fee(next)
    invariant @knows_the_short_gaps()
    invariant @retries.in_all == 0 or @short_of_retries == 0
    invariant if next is some(due) {
      call_billing(due.entry, due.exit).calls.size == @retried
        and call_billing(due.entry, due.exit) never returned :fee(_)
        and is_next(due.entry, due.exit)
    }

    prove @settled_count() < grid.stays_before(grid.last_point) by {
      stays_before_are_some_of_all(grid, @rows.size + 1)
    }

    next = @record(call_billing(question.entry, question.exit, quote))
  }

  // Without these steps, the proofs about retries take a long search.
  prove @settled_count() == grid.stays_before(grid.last_point)
  prove every entry: Int, exit: Int {
    if @price_at(entry, exit) is some(:fee(_)) { call_billing(entry, exit) returned :fee(_) }
  }

  prove if @short_of_retries == 0 {
    every stay: Question { not @short_stays.has(stay) }
  }
}

// A claim can't name the calls of a closure, so they all go through here.
fn call_billing(entry: Int, exit: Int, quote: fn(Int, Int) -> Answer) -> Answer {
  quote(entry, exit)
}

// Says that each price so far is an answer that billing gave about that stay.
spec fn Survey.has_only_answers(self) -> Bool {
  every entry: Int, exit: Int {
    if @price_at(entry, exit) is some(price) {
      any call_billing(from, to) returned answer {
        from == entry and to == exit and price.records(answer)
      }
    }
  }
}

// Says that each answer so far is kept, unless it's a failure. Only the next stay has no price yet.
spec fn Survey.keeps_each_fee(self, next: Question?) -> Bool {
  every call_billing(entry, exit) returned answer {
    if @price_at(entry, exit) is some(price) {
      price.keeps(answer)
    } else {
      next == Question { entry, exit }
    }
  }
}

// Says that a gap is in `short_stays` unless it had all of its tries.
spec fn Survey.knows_the_short_gaps(self) -> Bool {
  every entry: Int, exit: Int {
    if @price_at(entry, exit) == :gap {
      if @short_stays.has(Question { entry, exit }) {
        call_billing(entry, exit).calls.size <= @retries.per_stay
      } else {
        call_billing(entry, exit).calls.size == @retries.per_stay + 1
      }
    }
  }
}

spec fn Question.is_before(self, other: Question) -> Bool {
  @entry < other.entry or @entry == other.entry and @exit < other.exit
}

// Says that no stay that comes after this one has been asked about.
spec fn is_next(entry: Int, exit: Int) -> Bool {
  every call_billing(from, to) returned _ { from < entry or from == entry and to <= exit }
}

// Says that each stay that was asked about got a fee, or else had all of its retries.
spec fn gave_up_on_none_early(retries: Int) -> Bool {
  every call_billing(entry, exit) returned _ {
    call_billing(entry, exit) returned :fee(_)
      or call_billing(entry, exit).calls.size == retries + 1
  }
}
