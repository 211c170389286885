// Lemmas about two reports.

part of parking

// A grid is known by its first stay, its last one and its longest one.
proof fn has_the_corners_of(report: Report, other: Report) {
  require every entry: Int, exit: Int {
    (report.price(entry, exit) is none) == (other.price(entry, exit) is none)
  }

  spec mine = report.splits.quotes.grid
  spec theirs = other.splits.quotes.grid
  claim mine.start <= theirs.start and mine.step <= theirs.step
  claim mine.start + mine.last_point * mine.step >= theirs.start + theirs.last_point * theirs.step
  claim mine.longest_stay * mine.step >= theirs.longest_stay * theirs.step

  // The first stay gives both the start and the step.
  has_stay_of(report, other, Stay { entry: 0, exit: 1 })
  has_stay_of(report, other, Stay { entry: theirs.last_point - 1, exit: theirs.last_point })
  has_stay_of(report, other, Stay { entry: 0, exit: theirs.longest_stay })
}

proof fn has_stay_of(report: Report, other: Report, stay: Stay) {
  require every entry: Int, exit: Int {
    (report.price(entry, exit) is none) == (other.price(entry, exit) is none)
  }

  require other.splits.quotes.grid.has(stay)

  spec mine = report.splits.quotes.grid
  spec from = other.splits.quotes.grid.time_of(stay.entry)
  spec to = other.splits.quotes.grid.time_of(stay.exit)
  claim mine.start <= from and to <= mine.start + mine.last_point * mine.step
  claim mine.step <= to - from <= mine.longest_stay * mine.step

  prove report.price(from, to) is not none
}

proof fn lists_are_on_the_grid(verdicts: Verdicts, older: Splits, newer: Splits) {
  require older.quotes.grid == newer.quotes.grid and verdicts.are_those_of(older, newer)
  claim every list in verdicts.lists {
    every listed in list { newer.quotes.grid.has(listed.stay) }
  }
}

proof fn only_fees_undo(higher: Splits, lower: Splits, kind: Kind, stay: Stay) {
  require higher.quotes.grid == lower.quotes.grid and higher.shortest_leg == lower.shortest_leg
  require saving_on(lower, kind, stay) < saving_on(higher, kind, stay)
  require not lacks_a_quote(lower.quotes, higher.quotes, lower.shortest_leg, kind, stay)
  require lower.quotes.grid.has(stay) and find_oddity(lower, kind, stay) returns _
  claim is_undone_by_fees(higher, lower, kind, stay)

  if find_oddity(higher, kind, stay) is some(oddity) {
    legs = oddity.instead
    prove every i in 0..legs.size { bears_on(legs[i].stay, kind, stay, lower.shortest_leg) } by {
      // No leg begins before the first, or ends after the last.
      legs_are_in_order(legs, 0, i)
      legs_are_in_order(legs, i, legs.size - 1)
    }

    prove if every leg in legs { lower.quotes.issued(leg) } {
      is_alternative(lower, kind, stay, legs)
    }
  }
}

proof fn legs_are_in_order(legs: [Ticket], first: Int, last: Int) {
  require 0 <= first <= last < legs.size
  require every leg in legs { leg.stay.entry < leg.stay.exit }
  require every i in 1..legs.size { legs[i].stay.entry == legs[i - 1].stay.exit }
  claim legs[first].stay.entry <= legs[last].stay.entry
    and legs[first].stay.exit <= legs[last].stay.exit

  if first < last { legs_are_in_order(legs, first, last - 1) }
}
