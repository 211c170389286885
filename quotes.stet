// Asks billing about each stay on the grid, and keeps the answers.

import ./bands { Priced }
import ./grid { Grid, Stay }
import ./problems { Problem }

// A fee is in cents. A gap stands for a quote that failed.
pub type Price = fee(Int) | gap

// Billing's answer about one stay.
pub type Answer = fee(Int) | failed | stop

// How many more tries may follow a failed quote: for one stay, and for all of them together.
pub data Retries { per_stay: Int = 0, in_all: Int = 0 } where per_stay >= 0 and in_all >= 0

// There's a row for each entry, with a price for each exit after it.
pub type Quotes { pub readonly grid: Grid, rows: List<List<Price>> }
  claim @rows.size == @grid.last_point
  claim every entry, row in @rows { row.size == @grid.last_exit(entry) - entry }

// Asks about each stay, in order of entry and then of exit. `quote` is given their times.
pub fn Quotes.collect(
  grid: Grid,
  quote: fn(Int, Int) -> Answer,
  retries: Retries = Retries {},
) -> Quotes fails Problem {
  claim if succeeds { result.grid == grid }

  // Each price is an answer of billing's, and each fee is kept as a price.
  claim every stay: Stay {
    if succeeds and grid.has(stay) { was_quoted(grid, stay, result.price(stay)) }
  }

  claim if succeeds {
    every call_billing(entry, exit) returned answer {
      grid.stay_at(entry, exit) is some(stay) and result.price(stay).keeps(answer)
    }
  }

  // This follows from those, but `probe` would take a long search to see it.
  claim if succeeds and result.has_negative_fee() {
    any call_billing returned :fee(cents) { cents < 0 }
  }

  // Nothing is asked off the grid, out of order, too often, after a fee or after a stop.
  claim before call_billing(entry, exit) { grid.stay_at(entry, exit) is not none }
  claim before call_billing(entry, exit) { is_next(entry, exit) }
  claim before call_billing(entry, exit) {
    call_billing(entry, exit).calls.size <= retries.per_stay
  }

  claim before call_billing(entry, exit) { call_billing(entry, exit) never returned :fee(_) }
  claim before call_billing { call_billing never returned :stop }

  // Retries go on for as long as there are any to be had.
  spec most_quotes = grid.stays_before(grid.last_point) + retries.in_all
  claim call_billing.calls.size <= most_quotes
  claim if succeeds and call_billing.calls.size < most_quotes {
    gave_up_on_none_early(retries.per_stay)
  }

  claim fails == (call_billing returned :stop)
  claim if fails { fails :stopped }

  var rows = List<List<Price>>(), left = retries
  for entry in 0..grid.last_point {
    invariant rows.size == entry and call_billing never returned :stop
    invariant every done, row in rows { row.size == grid.last_exit(done) - done }
    invariant if left.in_all > 0 { gave_up_on_none_early(left.per_stay) }
    invariant call_billing.calls.size == grid.stays_before(entry) + retries.in_all - left.in_all
    invariant every call_billing(from, to) returned answer {
      grid.stay_at(from, to) is some(stay)
        and stay.entry < entry
        and rows[stay.entry][stay.exit - stay.entry - 1].keeps(answer)
    }

    invariant every done, row in rows {
      every at, price in row {
        was_quoted(grid, Stay { entry: done, exit: done + at + 1 }, price)
      }
    }

    rows.push(ask_row(grid, entry, edit left, quote))
  }

  Quotes { grid, rows }
}

fn ask_row(
  grid: Grid,
  entry: Int,
  edit retries: Retries,
  quote: fn(Int, Int) -> Answer,
) -> List<Price> fails Problem {
  require 0 <= entry < grid.last_point
  claim if succeeds { result.size == grid.last_exit(entry) - entry }
  claim if succeeds {
    every at, price in result {
      was_quoted(grid, Stay { entry, exit: entry + at + 1 }, price)
    }
  }

  claim fails == (call_billing returned :stop)
  claim if fails { fails :stopped }
  claim if succeeds {
    every call_billing(from, to) returned answer {
      grid.stay_at(from, to) is some(stay)
        and stay.entry == entry
        and result[stay.exit - stay.entry - 1].keeps(answer)
    }
  }

  claim if succeeds and retries.in_all > 0 { gave_up_on_none_early(retries.per_stay) }
  claim retries.per_stay == old retries.per_stay and retries.in_all <= old retries.in_all
  spec most_quotes = grid.last_exit(entry) - entry + old retries.in_all
  claim call_billing.calls.size <= most_quotes
  claim if succeeds { call_billing.calls.size == most_quotes - retries.in_all }

  var row = List<Price>()
  for column in 0..grid.last_exit(entry) - entry {
    invariant row.size == column and call_billing never returned :stop
    invariant every at, price in row {
      was_quoted(grid, Stay { entry, exit: entry + at + 1 }, price)
    }

    invariant call_billing.calls.size == column + old retries.in_all - retries.in_all
    invariant every call_billing(from, to) returned answer {
      grid.stay_at(from, to) is some(stay)
        and stay.entry == entry
        and stay.exit <= entry + column
        and row[stay.exit - stay.entry - 1].keeps(answer)
    }

    row.push(ask(grid, Stay { entry, exit: entry + column + 1 }, edit retries, quote))
  }

  row
}

// Returns the first fee that a try gives. Each retry is taken out of `retries.in_all`.
fn ask(grid: Grid, stay: Stay, edit retries: Retries, quote: fn(Int, Int) -> Answer) -> Price
    fails Problem {
  require grid.has(stay)
  claim if succeeds { was_quoted(grid, stay, result) }
  claim if succeeds and retries.in_all > 0 { gave_up_on_none_early(retries.per_stay) }
  claim every call_billing(entry, exit) returned answer {
    grid.is_at(stay, entry, exit) and if succeeds { result.keeps(answer) }
  }

  claim retries.per_stay == old retries.per_stay and retries.in_all <= old retries.in_all
  claim call_billing.calls.size == 1 + old retries.in_all - retries.in_all
  claim fails == (call_billing returned :stop)

  var retried = 0
  loop {
    invariant retried == call_billing.calls.size == old retries.in_all - retries.in_all
    invariant retried <= retries.per_stay
    invariant every entry: Int, exit: Int {
      if grid.is_at(stay, entry, exit) { call_billing(entry, exit).calls.size == retried }
    }

    invariant every call_billing(entry, exit) returned answer {
      grid.is_at(stay, entry, exit) and answer is :failed
    }

    match call_billing(grid.time_of(stay.entry), grid.time_of(stay.exit), quote) {
      :fee(cents) => return :fee(cents)
      :failed => {}
      :stop => fail :stopped
    }

    if retried == retries.per_stay or retries.in_all == 0 { return :gap }
    retried += 1
    retries.in_all -= 1
  }
}

// A claim can't name the calls of a closure, so they all go through here.
fn call_billing(entry: Int, exit: Int, quote: fn(Int, Int) -> Answer) -> Answer {
  quote(entry, exit)
}

// Says that billing was asked about this stay, by its times, and that the price is its answer.
spec fn was_quoted(grid: Grid, stay: Stay, price: Price) -> Bool {
  any call_billing(entry, exit) returned answer {
    grid.is_at(stay, entry, exit) and price.records(answer)
  }
}

// Says that no stay that comes after this one has been asked about.
spec fn is_next(entry: Int, exit: Int) -> Bool {
  every call_billing(from, to) returned _ { from < entry or from == entry and to <= exit }
}

// Says that each stay that was asked about got a fee, or else had all of its retries.
pub spec fn gave_up_on_none_early(retries: Int) -> Bool {
  every call_billing(entry, exit) returned _ {
    call_billing(entry, exit) returned :fee(_)
      or call_billing(entry, exit).calls.size == retries + 1
  }
}

// A fee has to be the one that was quoted, and a gap has to be a failure.
pub spec fn Price.records(self, answer: Answer) -> Bool {
  match self {
    :fee(cents) => answer == :fee(cents)
    :gap => answer == :failed
  }
}

// Says that if this answer is a fee, it's the price.
spec fn Price.keeps(self, answer: Answer) -> Bool {
  if answer is :fee(cents) { self == :fee(cents) }
}

pub fn Quotes.price(self, stay: Stay) -> Price {
  require @grid.has(stay)

  @rows[stay.entry][stay.exit - stay.entry - 1]
}

pub Quotes is Priced {
  fn stays(self) -> Grid { @grid }
  fn price_of(self, stay: Stay) -> Price { @price(stay) }
}

// A stay, with the fee that was quoted for it.
pub data Ticket { stay: Stay, fee: Int }

// Returns none for a gap.
pub fn Quotes.ticket(self, stay: Stay) -> Ticket? {
  require @grid.has(stay)

  if @price(stay) is :fee(fee) { Ticket { stay, fee } } else { none }
}

pub spec fn Quotes.issued(self, ticket: Ticket) -> Bool {
  @grid.has(ticket.stay) and @price(ticket.stay) == :fee(ticket.fee)
}

pub spec fn Quotes.has_negative_fee(self) -> Bool {
  any ticket: Ticket { @issued(ticket) and ticket.fee < 0 }
}

pub spec fn total_fee(tickets: [Ticket]) -> Int { tickets.sum(ticket => ticket.fee) }
