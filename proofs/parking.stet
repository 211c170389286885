// Lemmas that carry facts between points and seconds.

part of parking

spec fn is_grid_of(probed: Grid, settings: Settings) -> Bool {
  probed.start == settings.start
    and probed.step == settings.step
    and probed.last_point == (settings.end - settings.start) / settings.step
    and probed.longest_stay
      == min(settings.longest_stay, settings.end - settings.start) / settings.step
}

proof fn grid_fits_settings(probed: Grid, settings: Settings, entry: Int, exit: Int) {
  require is_grid_of(probed, settings)
  claim (any stay: Stay { probed.is_at(stay, entry, exit) }) == settings.includes(entry, exit)

  if settings.includes(entry, exit) {
    stay = Stay {
      entry: (entry - probed.start) / probed.step,
      exit: (exit - probed.start) / probed.step,
    }

    prove probed.is_at(stay, entry, exit)
  }
}

proof fn leg_is_rounded_up(settings: Settings, steps: Int, entry: Int, exit: Int) {
  require settings.includes(entry, exit) and settings.shortest_leg >= 0
  require steps == max(1, settings.shortest_leg.ceil_div(settings.step))
  claim (exit - entry >= steps * settings.step) == (exit - entry >= settings.shortest_leg)
}

spec fn is_scaled(leg: QuotedStay, ticket: Ticket, step: Int) -> Bool {
  leg.fee == ticket.fee and leg.exit - leg.entry == (ticket.stay.exit - ticket.stay.entry) * step
}

proof fn bargain_in_seconds(tickets: [Ticket], legs: [QuotedStay], step: Int, fee: Int) {
  require step >= 1 and legs.size == tickets.size and has_bargain(tickets, fee)
  require every i, leg in legs { is_scaled(leg, tickets[i], step) }
  claim is_bargain(fee, legs)
}

spec fn is_same_leg(probed: Grid, leg: QuotedStay, ticket: Ticket) -> Bool {
  probed.is_at(ticket.stay, leg.entry, leg.exit) and leg.fee == ticket.fee
}

proof fn way_in_seconds(
  report: Report,
  kind: Kind,
  oddity: OddityInPoints,
  stay: QuotedStay,
  legs: [QuotedStay],
) {
  spec probed = report.splits.quotes.grid

  require is_real(report.splits, kind, oddity) and is_same_leg(probed, stay, oddity.ticket)
  require legs.size == oddity.instead.size
  require every i, leg in legs { is_same_leg(probed, leg, oddity.instead[i]) }

  claim report.is_quoted(stay) and report.is_way_to(kind, stay, legs)
  claim legs.sum(leg => leg.fee) == total_fee(oddity.instead)

  prove every ticket in oddity.instead { report.splits.quotes.issued(ticket) }
  prove every leg in legs { report.is_quoted(leg) }
  prove every i in 1..legs.size { legs[i].entry == legs[i - 1].exit }
  prove report.is_parked(legs, stay.entry)
  prove if kind is :reenter { legs.size >= 2 }
}

proof fn groups_are_in_order(groups: [List<Finding>], count: Int) {
  require is_worst_first(groups) and 0 <= count <= groups.size
  claim every i in 0..count {
    every earlier in 0..i { groups[earlier][0].saving >= groups[i][0].saving }
  }

  if count > 0 { groups_are_in_order(groups, count - 1) }
}

// It's only used on legs that were quoted, which never reach the `else`.
spec fn Report.in_points(self, legs: [QuotedStay]) -> [Ticket] {
  legs.map(leg => Ticket {
    stay: @splits.quotes.grid.stay_at(leg.entry, leg.exit) else Stay { entry: 0, exit: 0 },
    fee: leg.fee,
  })
}

proof fn legs_in_points(report: Report, legs: [QuotedStay]) {
  require every leg in legs { report.is_quoted(leg) }
  claim total_fee(report.in_points(legs)) == legs.sum(leg => leg.fee)
  claim every i, ticket in report.in_points(legs) {
    report.splits.quotes.issued(ticket)
      and report.splits.quotes.grid.is_at(ticket.stay, legs[i].entry, legs[i].exit)
  }
}

proof fn split_in_points(report: Report, stay: Stay, entry: Int, exit: Int, legs: [QuotedStay]) {
  require report.splits.quotes.grid.is_at(stay, entry, exit) and report.is_split(legs, entry, exit)
  claim report.splits.is_split(report.in_points(legs), stay)
  claim total_fee(report.in_points(legs)) == legs.sum(leg => leg.fee)

  legs_in_points(report, legs)
}

proof fn totals_agree(probed: Grid, settings: Settings) {
  require is_grid_of(probed, settings)
  claim settings.stay_count() == probed.stays_before(probed.last_point)

  counts_agree(probed, settings, probed.last_point + 1)
}

// Says that the settings and the grid have the same count of stays, for the first few entries.
proof fn counts_agree(probed: Grid, settings: Settings, entries: Int) {
  require is_grid_of(probed, settings) and 0 <= entries <= probed.last_point + 1
  claim range_list(0, entries).sum(entry => settings.exit_count(entry, probed.last_point + 1))
    == probed.stays_before(entries)

  if entries > 0 {
    counts_agree(probed, settings, entries - 1)
    exits_agree(probed, settings, entries - 1, probed.last_point + 1)
  }
}

proof fn exits_agree(probed: Grid, settings: Settings, entry: Int, points: Int) {
  require is_grid_of(probed, settings) and 0 <= entry and 0 <= points <= probed.last_point + 1
  claim settings.exit_count(entry, points) == max(0, min(probed.longest_stay, points - 1 - entry))

  if points > 0 {
    exits_agree(probed, settings, entry, points - 1)
    prove settings.includes(
      settings.start + entry * settings.step,
      settings.start + (points - 1) * settings.step,
    ) == (0 < points - 1 - entry <= probed.longest_stay)
  }
}
