// Gathers the oddities of every stay into groups, and puts the worst first.

import ./grid { Stay }
import ./oddities { Kind, find_oddity }
import ./problems { Problem }
import ./quotes { Ticket }
import ./splits { Splits }

// What a group's oddities have in common. The bargain is the fee that they take advantage of, so
// a grace period or an evening rate makes one group, however many stays it undercuts.
pub data Cause { kind: Kind, bargain: Int }

// An oddity without the stays that show it. Those can be found again, and keeping them all could
// take hundreds of times the memory.
pub data Finding { cause: Cause, stay: Stay, saving: Int }

// The findings have the same cause, and the worst is first.
pub type Group = List<Finding> where not it.is_empty()

// Returns the groups in order of their worst savings. Ties go to the shorter stay, which is easier
// to check by hand, and then to the earlier one.
pub fn worst_first(splits: Splits) -> List<Group> fails Problem {
  var findings = all_findings(splits)
  findings.sort_by(found => (-found.saving, found.stay.length()))
  var groups = List<Group>()
  for _, group in take findings.group_by(found => found.cause) { groups.push(group) }
  groups
}

fn all_findings(splits: Splits) -> List<Finding> fails Problem {
  var findings = List<Finding>()
  for entry in 0..splits.quotes.grid.last_point {
    for exit in entry + 1..=splits.quotes.grid.last_exit(entry) {
      stay = Stay { entry, exit }
      for kind in Kind.all {
        oddity = find_oddity(splits, kind, stay) else continue
        saving = Int.of(oddity.saving) else fail :saving_too_large
        findings.push(Finding {
          cause: Cause { kind, bargain: bargain(oddity.instead).fee },
          stay,
          saving,
        })
      }
    }
  }

  findings
}

// Returns the first of the tickets that cost least for each step of their time.
fn bargain(tickets: [Ticket]) -> Ticket {
  require not tickets.is_empty()

  var best = tickets[0]
  for ticket in tickets[1..] {
    if i128(ticket.fee) * best.stay.length() < i128(best.fee) * ticket.stay.length() {
      best = ticket
    }
  }

  best
}
