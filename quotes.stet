// Asks billing about each stay on the grid, and keeps the answers.

import ./grid { Grid, Stay }
import ./problems { Problem }

// A fee is in cents. A gap stands for a quote that failed.
pub type Price = fee(Int) | gap

// Billing's answer about one stay.
pub type Answer = fee(Int) | failed | stop

// There's a row for each entry, with a price for each exit after it.
pub type Quotes { pub readonly grid: Grid, rows: List<List<Price>> }
  claim @rows.size == @grid.last_point
  claim every entry, row in @rows { row.size == @grid.last_exit(entry) - entry }

// Asks about each stay once, in order of entry and then of exit. `quote` is given their times.
pub fn Quotes.collect(grid: Grid, quote: fn(Int, Int) -> Answer) -> Quotes fails Problem {
  claim if succeeds { result.grid == grid }
  claim every stay: Stay {
    if succeeds and grid.has(stay) {
      any ask(stay: asked) returned price { asked == stay and price == result.price(stay) }
    }
  }

  var rows = List<List<Price>>()
  for entry in 0..grid.last_point {
    invariant every done, row in rows {
      every at, price in row {
        ask(stay: Stay { entry: done, exit: done + at + 1 }) returned price
      }
    }

    rows.push(ask_row(grid, entry, quote))
  }

  Quotes { grid, rows }
}

fn ask_row(grid: Grid, entry: Int, quote: fn(Int, Int) -> Answer) -> List<Price> fails Problem {
  var row = List<Price>()
  for column in 0..grid.last_exit(entry) - entry {
    row.push(ask(grid, Stay { entry, exit: entry + column + 1 }, quote))
  }

  row
}

fn ask(grid: Grid, stay: Stay, quote: fn(Int, Int) -> Answer) -> Price fails Problem {
  match quote(grid.time_of(stay.entry), grid.time_of(stay.exit)) {
    :fee(cents) => :fee(cents)
    :failed => :gap
    :stop => fail :stopped
  }
}

pub fn Quotes.price(self, stay: Stay) -> Price {
  require @grid.has(stay)

  @rows[stay.entry][stay.exit - stay.entry - 1]
}

// A stay, with the fee that was quoted for it.
pub data Ticket { stay: Stay, fee: Int }

// Returns none for a gap.
pub fn Quotes.ticket(self, stay: Stay) -> Ticket? {
  require @grid.has(stay)

  if @price(stay) is :fee(fee) { Ticket { stay, fee } } else { none }
}

pub spec fn Quotes.issued(self, ticket: Ticket) -> Bool {
  @grid.has(ticket.stay) and @price(ticket.stay) == :fee(ticket.fee)
}

pub spec fn total_fee(tickets: [Ticket]) -> Int { tickets.sum(ticket => ticket.fee) }
