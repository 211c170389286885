// What billing answered about each stay on the grid.

import ./bands { Priced }
import ./grid { Grid, Stay }

// A fee is in cents. A gap stands for a quote that failed.
pub type Price = fee(Int) | gap

// There's a row for each entry, with a price for each exit after it.
pub type Quotes { pub readonly grid: Grid, rows: List<List<Price>> }
  claim @rows.size == @grid.last_point
  claim every entry, row in @rows { row.size == @grid.last_exit(entry) - entry }

pub fn Quotes.new(grid: Grid, take rows: List<List<Price>>) -> Quotes {
  proved require rows.size == grid.last_point
  proved require every entry, row in rows { row.size == grid.last_exit(entry) - entry }

  Quotes { grid, rows }
}

pub fn Quotes.price(self, stay: Stay) -> Price {
  require @grid.has(stay)

  @rows[stay.entry][stay.exit - stay.entry - 1]
}

pub Quotes is Priced {
  fn stays(self) -> Grid { @grid }
  fn price_of(self, stay: Stay) -> Price { @price(stay) }
}

// A stay, with the fee that was quoted for it.
pub data Ticket { stay: Stay, fee: Int }

// Returns none for a gap.
pub fn Quotes.ticket(self, stay: Stay) -> Ticket? {
  require @grid.has(stay)

  if @price(stay) is :fee(fee) { Ticket { stay, fee } } else { none }
}

pub spec fn Quotes.issued(self, ticket: Ticket) -> Bool {
  @grid.has(ticket.stay) and @price(ticket.stay) == :fee(ticket.fee)
}

pub spec fn Quotes.has_negative_fee(self) -> Bool {
  any ticket: Ticket { @issued(ticket) and ticket.fee < 0 }
}

pub spec fn total_fee(tickets: [Ticket]) -> Int { tickets.sum(ticket => ticket.fee) }
