// Lemmas that carry facts between points and seconds.

part of parking

spec fn is_grid_of(probed: Grid, settings: Settings) -> Bool {
  probed.start == settings.start
    and probed.step == settings.step
    and probed.last_point == (settings.end - settings.start) / settings.step
    and probed.longest_stay
      == min(settings.longest_stay, settings.end - settings.start) / settings.step
}

proof fn grid_fits_settings(probed: Grid, settings: Settings, entry: Int, exit: Int) {
  require is_grid_of(probed, settings)
  claim (any stay: Stay { probed.is_at(stay, entry, exit) }) == settings.includes(entry, exit)

  if settings.includes(entry, exit) {
    stay = Stay {
      entry: (entry - probed.start) / probed.step,
      exit: (exit - probed.start) / probed.step,
    }

    prove probed.is_at(stay, entry, exit)
  }
}

spec fn is_scaled(leg: QuotedStay, ticket: Ticket, step: Int) -> Bool {
  leg.fee == ticket.fee and leg.exit - leg.entry == (ticket.stay.exit - ticket.stay.entry) * step
}

proof fn bargain_in_seconds(tickets: [Ticket], legs: [QuotedStay], step: Int, fee: Int) {
  require step >= 1 and legs.size == tickets.size and has_bargain(tickets, fee)
  require every i, leg in legs { is_scaled(leg, tickets[i], step) }
  claim is_bargain(fee, legs)
}

// It's only used on legs that were quoted, which never reach the `else`.
spec fn Report.in_points(self, legs: [QuotedStay]) -> [Ticket] {
  legs.map(leg => Ticket {
    stay: @splits.quotes.grid.stay_at(leg.entry, leg.exit) else Stay { entry: 0, exit: 0 },
    fee: leg.fee,
  })
}

proof fn legs_in_points(report: Report, legs: [QuotedStay]) {
  require every leg in legs { report.is_quoted(leg) }
  claim total_fee(report.in_points(legs)) == legs.sum(leg => leg.fee)
  claim every i, ticket in report.in_points(legs) {
    report.splits.quotes.issued(ticket)
      and report.splits.quotes.grid.is_at(ticket.stay, legs[i].entry, legs[i].exit)
  }
}

proof fn split_in_points(report: Report, stay: Stay, entry: Int, exit: Int, legs: [QuotedStay]) {
  require report.splits.quotes.grid.is_at(stay, entry, exit) and report.is_split(legs, entry, exit)
  claim report.splits.is_split(report.in_points(legs), stay)
  claim total_fee(report.in_points(legs)) == legs.sum(leg => leg.fee)

  legs_in_points(report, legs)
}

proof fn totals_agree(probed: Grid, settings: Settings) {
  require is_grid_of(probed, settings)
  claim settings.stay_count() == probed.stays_before(probed.last_point)

  counts_agree(probed, settings, probed.last_point + 1)
}

// Says that the settings and the grid have the same count of stays, for the first few entries.
proof fn counts_agree(probed: Grid, settings: Settings, entries: Int) {
  require is_grid_of(probed, settings) and 0 <= entries <= probed.last_point + 1
  claim range_list(0, entries).sum(entry => settings.exit_count(entry, probed.last_point + 1))
    == probed.stays_before(entries)

  if entries > 0 {
    counts_agree(probed, settings, entries - 1)
    exits_agree(probed, settings, entries - 1, probed.last_point + 1)
  }
}

proof fn exits_agree(probed: Grid, settings: Settings, entry: Int, points: Int) {
  require is_grid_of(probed, settings) and 0 <= entry and 0 <= points <= probed.last_point + 1
  claim settings.exit_count(entry, points) == max(0, min(probed.longest_stay, points - 1 - entry))

  if points > 0 {
    exits_agree(probed, settings, entry, points - 1)
    prove settings.includes(
      settings.start + entry * settings.step,
      settings.start + (points - 1) * settings.step,
    ) == (0 < points - 1 - entry <= probed.longest_stay)
  }
}
