// Lemmas that carry facts between points and seconds.

part of parking

proof fn grid_fits_settings(probed: Grid, settings: Settings, entry: Int, exit: Int) {
  require probed.start == settings.start and probed.step == settings.step
  require probed.last_point == (settings.end - settings.start) / settings.step
  require probed.longest_stay
    == min(settings.longest_stay, settings.end - settings.start) / settings.step
  claim (any stay: Stay { probed.is_at(stay, entry, exit) }) == settings.includes(entry, exit)

  if settings.includes(entry, exit) {
    stay = Stay {
      entry: (entry - probed.start) / probed.step,
      exit: (exit - probed.start) / probed.step,
    }

    prove probed.is_at(stay, entry, exit)
  }
}

spec fn is_scaled(leg: QuotedStay, ticket: Ticket, step: Int) -> Bool {
  leg.fee == ticket.fee and leg.exit - leg.entry == (ticket.stay.exit - ticket.stay.entry) * step
}

proof fn bargain_in_seconds(tickets: [Ticket], legs: [QuotedStay], step: Int, fee: Int) {
  require step >= 1 and legs.size == tickets.size and has_bargain(tickets, fee)
  require every i, leg in legs { is_scaled(leg, tickets[i], step) }
  claim is_bargain(fee, legs)
}

// It's only used on legs that were quoted, which never reach the `else`.
spec fn Report.in_points(self, legs: [QuotedStay]) -> [Ticket] {
  legs.map(leg => Ticket {
    stay: @splits.quotes.grid.stay_at(leg.entry, leg.exit) else Stay { entry: 0, exit: 0 },
    fee: leg.fee,
  })
}

proof fn legs_in_points(report: Report, legs: [QuotedStay]) {
  require every leg in legs { report.is_quoted(leg) }
  claim total_fee(report.in_points(legs)) == legs.sum(leg => leg.fee)
  claim every i, ticket in report.in_points(legs) {
    report.splits.quotes.issued(ticket)
      and report.splits.quotes.grid.is_at(ticket.stay, legs[i].entry, legs[i].exit)
  }
}

proof fn split_in_points(report: Report, stay: Stay, entry: Int, exit: Int, legs: [QuotedStay]) {
  require report.splits.quotes.grid.is_at(stay, entry, exit) and report.is_split(legs, entry, exit)
  claim report.splits.is_split(report.in_points(legs), stay)
  claim total_fee(report.in_points(legs)) == legs.sum(leg => leg.fee)

  legs_in_points(report, legs)
}
