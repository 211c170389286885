// Decides whether one stay could be had for less, and gives the stays that show it.

import ./grid { Stay }
import ./quotes { Quotes, Ticket, total_fee }
import ./splits { Splits }

pub type Kind = leave_later | reenter

// A driver who pays for `ticket` would save by paying for those in `instead`. A report shows
// this as an Oddity, in seconds.
pub data OddityInPoints { ticket: Ticket, instead: List<Ticket>, saving: i128 }

// Returns the largest saving of this kind, or none if there's nothing to save or the stay is a gap.
pub fn find_oddity(splits: Splits, kind: Kind, stay: Stay) -> OddityInPoints? {
  require splits.quotes.grid.has(stay)

  claim (result is not none) == is_odd(splits, kind, stay)
  claim if result is some(found) { found.ticket.stay == stay and is_real(splits, kind, found) }
  claim every other: [Ticket] {
    if splits.quotes.price(stay) is :fee(fee)
        and is_alternative(splits, kind, stay, other)
        and total_fee(other) < fee {
      result is some(found) and found.saving >= fee - total_fee(other)
    }
  }

  // The harm would be advice that rests on a failed quote, or has the car out before its time.
  claim if result is some(found) {
    splits.quotes.price(stay) is not :gap
      and (every leg in found.instead { splits.quotes.price(leg.stay) is not :gap })
      and found.instead[0].stay.entry == stay.entry
      and found.instead[found.instead.size - 1].stay.exit >= stay.exit
  }

  ticket = try splits.quotes.ticket(stay)
  instead: List<Ticket> = match kind {
    :leave_later => [try cheapest_later(splits.quotes, stay)]
    :reenter => try splits.cheapest(stay)
  }

  saving = i128(ticket.fee) - instead.sum(leg => i128(leg.fee))
  if saving > 0 { OddityInPoints { ticket, instead, saving } } else { none }
}

// Says that the stay was quoted, and that some way of this kind costs less.
pub spec fn is_odd(splits: Splits, kind: Kind, stay: Stay) -> Bool {
  splits.quotes.grid.has(stay) and splits.quotes.price(stay) is :fee(fee) and any other: [Ticket] {
    is_alternative(splits, kind, stay, other) and total_fee(other) < fee
  }
}

pub spec fn is_real(splits: Splits, kind: Kind, oddity: OddityInPoints) -> Bool {
  splits.quotes.issued(oddity.ticket)
    and is_alternative(splits, kind, oddity.ticket.stay, oddity.instead)
    and 0 < oddity.saving == oddity.ticket.fee - total_fee(oddity.instead)
}

pub spec fn is_alternative(splits: Splits, kind: Kind, stay: Stay, tickets: [Ticket]) -> Bool {
  match kind {
    :leave_later => tickets.size == 1 and is_later(splits.quotes, stay, tickets[0])
    :reenter => splits.is_split(tickets, stay)
  }
}

spec fn is_later(quotes: Quotes, stay: Stay, ticket: Ticket) -> Bool {
  quotes.issued(ticket) and ticket.stay.entry == stay.entry and ticket.stay.exit > stay.exit
}

// Of the later exits that cost least, this returns the soonest.
fn cheapest_later(quotes: Quotes, stay: Stay) -> Ticket? {
  require quotes.grid.has(stay)
  claim if result is some(best) { is_later(quotes, stay, best) }
  claim every other: Ticket {
    if is_later(quotes, stay, other) { result is some(best) and best.fee <= other.fee }
  }

  var cheapest: Ticket? = none
  for exit in stay.exit + 1..quotes.grid.last_exit(stay.entry) + 1 {
    invariant every other: Ticket {
      if is_later(quotes, stay, other) and other.stay.exit < exit {
        cheapest is some(best) and best.fee <= other.fee
      }
    }

    later = quotes.ticket(Stay { entry: stay.entry, exit }) else continue
    if cheapest is some(best) and best.fee <= later.fee { continue }
    cheapest = later
  }

  cheapest
}
