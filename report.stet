// What a probe found, and the calls that read it. They give their results in seconds.

part of parking

// A stay on the grid, with the fee that was quoted for it.
pub data QuotedStay { entry: Int, exit: Int, fee: Int }

// It's a gap if every way to cover the stay has a failed quote in it.
pub type Split = legs(List<QuotedStay>) | gap

// A driver who pays for `stay` would save by paying for those in `instead`.
pub data Oddity { stay: QuotedStay, instead: List<QuotedStay>, saving: Int }

// The oddities of one kind that have the same bargain, which is the fee of the leg that costs least
// for its length.
pub data Group { kind: Kind, bargain: Int, count: Int, worst: Oddity }

pub type Report { splits: Splits, findings: List<List<Finding>>, short_of_retries: Int }
  claim is_worst_first(@findings) and is_by_cause(@findings)
  claim misses_none(@splits, @findings) and repeats_none(@findings)
  claim every group in @findings {
    every found in group { is_found(@splits, found) }
  }

// Returns none unless a stay with exactly these times was probed.
export fn Report.price(self, entry: Int, exit: Int) -> Price? {
  claim never panics
  claim if result is not none {
    any stay: Stay { @splits.quotes.grid.is_at(stay, entry, exit) }
  }

  claim every stay: Stay {
    if @splits.quotes.grid.is_at(stay, entry, exit) { result == @splits.quotes.price(stay) }
  }

  @splits.quotes.price(try @splits.quotes.grid.stay_at(entry, exit))
}

// Returns how many gaps got fewer retries than were chosen, because `most_stays` left none for
// them.
export fn Report.gaps_short_of_retries(self) -> Int {
  claim never panics

  @short_of_retries
}

// Returns the price table. Its ranges are in seconds, and hold only for times on the grid.
export fn Report.bands(self) -> List<Band<Price>> {
  claim never panics
  claim every stay: Stay {
    if @splits.quotes.grid.has(stay) {
      result.count(band => holds(band, @splits.quotes.grid, stay)) == 1 and every band in result {
        if holds(band, @splits.quotes.grid, stay) { band.price == @splits.quotes.price(stay) }
      }
    }
  }

  // No band covers any other stay on the grid's points, even one that's too long or past the end.
  claim every stay: Stay {
    if not @splits.quotes.grid.has(stay) {
      every band in result { not holds(band, @splits.quotes.grid, stay) }
    }
  }

  // A band's first entry and first exit make a stay with its price. Go shows that one's error.
  claim every band in result { @price(band.entries.first, band.exits.first) == band.price }

  // That stay is in the band, so no band is empty.
  claim every band in result {
    any stay: Stay {
      @splits.quotes.grid.is_at(stay, band.entries.first, band.exits.first)
        and holds(band, @splits.quotes.grid, stay)
    }
  }

  // The harm would be a limit, such as "up to 29 minutes", that no probe could have found.
  claim every band in result { is_on_points(band, @splits.quotes.grid) }

  in_points = price_table(@splits.quotes)
  converted = in_points.map(band => in_seconds(band, @splits.quotes.grid))

  // Without this step, the proof that a stay is in one band takes a long search.
  prove every stay: Stay {
    converted.count(band => holds(band, @splits.quotes.grid, stay))
      == in_points.count(band => band.covers(stay))
  }

  converted
}

// Returns the cheapest way to cover a stay, which is one leg unless reentering costs less. Returns
// none unless a stay with exactly these times was probed.
export fn Report.cheapest_split(self, entry: Int, exit: Int) -> Split? {
  claim never panics
  claim (result is none) == (@price(entry, exit) is none)
  claim if result is some(:legs(legs)) { @is_split(legs, entry, exit) }

  claim every stay: Stay, other: [Ticket] {
    if @splits.quotes.grid.is_at(stay, entry, exit) and @splits.is_split(other, stay) {
      result is some(:legs(legs)) and legs.sum(leg => leg.fee) <= total_fee(other)
    }
  }

  stay = try @splits.quotes.grid.stay_at(entry, exit)
  legs = @splits.cheapest(stay) else return :gap
  :legs(legs.map(leg => @with_times(leg)))
}

// Returns the groups of oddities, worst first.
export fn Report.groups(self) -> List<Group> {
  claim never panics
  claim result.size == @findings.size
  claim every i, group in result {
    group.count == @findings[i].size
      and group.kind == @findings[i][0].cause.kind
      and group.bargain == @findings[i][0].cause.bargain
      and @shows(group.worst, @findings[i][0])
  }

  claim every i, group in result {
    every earlier in result[..i] {
      earlier.worst.saving >= group.worst.saving
        and (earlier.kind != group.kind or earlier.bargain != group.bargain)
    }
  }

  // Without this step, the proof of the order takes a long search.
  proof groups_are_in_order(@findings, @findings.size)
  @findings.map(group => {
    cause = group[0].cause
    Group {
      kind: cause.kind,
      bargain: cause.bargain,
      count: group.size,
      worst: @demonstrate(group[0]),
    }
  })
}

// Returns one of a group's oddities. Both numbers count from 0, which is the worst.
export fn Report.oddity(self, group: Int, rank: Int) -> Oddity {
  require 0 <= group < @findings.size and 0 <= rank < @findings[group].size
  claim never panics
  claim @shows(result, @findings[group][rank])

  @demonstrate(@findings[group][rank])
}

// An oddity has the kind and the bargain that its group shows. This makes its calls as code does,
// since a claim that called `groups` would start a long search for a proof that it returns.
pub fn each_oddity_fits_its_group(report: Report, group: Int, rank: Int) -> ProofOnly<Bool> {
  require 0 <= group < report.findings.size and 0 <= rank < report.findings[group].size
  claim result

  shown = report.groups()[group]
  oddity = report.oddity(group, rank)
  proof_only(
    report.is_way_to(shown.kind, oddity.stay, oddity.instead)
      and is_bargain(shown.bargain, oddity.instead)
  )
}

// The harm would be a driver who finds a cheaper split than the report's. Here and below, `other`
// comes from an `every`, which is much quicker to prove than a parameter.
pub proof fn no_split_is_cheaper(report: Report, entry: Int, exit: Int) {
  require report.price(entry, exit) is not none
  claim every other: [QuotedStay] {
    if report.is_split(other, entry, exit) {
      report.cheapest_split(entry, exit) is some(:legs(legs))
        and legs.sum(leg => leg.fee) <= other.sum(leg => leg.fee)
    }
  } by {
    if report.splits.quotes.grid.stay_at(entry, exit) is some(stay) {
      split_in_points(report, stay, entry, exit, other)
    }
  }
}

// The harm would be a driver who finds a saving that isn't in the report, or a larger one.
pub proof fn no_saving_is_missed(report: Report, kind: Kind, stay: QuotedStay) {
  require report.is_quoted(stay)
  claim every other: [QuotedStay] {
    if report.is_way_to(kind, stay, other) and other.sum(leg => leg.fee) < stay.fee {
      any group in report.findings {
        any found in group {
          found.cause.kind == kind
            and report.splits.quotes.grid.is_at(found.stay, stay.entry, stay.exit)
            and found.saving >= stay.fee - other.sum(leg => leg.fee)
        }
      }
    }
  } by {
    if report.splits.quotes.grid.stay_at(stay.entry, stay.exit) is some(on_grid) {
      tickets = report.in_points(other)
      legs_in_points(report, other)
      if kind is :reenter {
        split_in_points(report, on_grid, stay.entry, stay.exit, other)
      }

      prove is_alternative(report.splits, kind, on_grid, tickets)
      prove is_odd(report.splits, kind, on_grid)
    }
  }
}

fn Report.demonstrate(self, found: Finding) -> Oddity {
  proved require is_found(@splits, found)
  claim @shows(result, found)

  oddity = find_oddity(@splits, found.cause.kind, found.stay) else panic("it was found before")
  instead = oddity.instead.map(ticket => @with_times(ticket))
  proof bargain_in_seconds(oddity.instead, instead, @splits.quotes.grid.step, found.cause.bargain)
  stay = @with_times(oddity.ticket)

  // Without this step, the proof takes a long search.
  proof way_in_seconds(self, found.cause.kind, oddity, stay, instead)
  Oddity { stay, instead, saving: found.saving }
}

spec fn Report.shows(self, oddity: Oddity, found: Finding) -> Bool {
  @shows_saving(oddity, found.cause.kind, found.stay, found.saving)
    and is_bargain(found.cause.bargain, oddity.instead)
}

// Says that the oddity's quoted stays show just this saving, of this kind and on this stay.
spec fn Report.shows_saving(self, oddity: Oddity, kind: Kind, stay: Stay, saving: Int) -> Bool {
  @splits.quotes.grid.is_at(stay, oddity.stay.entry, oddity.stay.exit)
    and @is_quoted(oddity.stay)
    and @is_way_to(kind, oddity.stay, oddity.instead)
    and 0 < oddity.saving == saving
    and oddity.saving == oddity.stay.fee - oddity.instead.sum(leg => leg.fee)
}

// Says that a driver who pays for `legs` in place of `stay` has done just what `kind` says.
spec fn Report.is_way_to(self, kind: Kind, stay: QuotedStay, legs: [QuotedStay]) -> Bool {
  match kind {
    :leave_later => legs.size == 1 and @is_parked(legs, stay.entry) and legs[0].exit > stay.exit
    :reenter => legs.size >= 2 and @is_split(legs, stay.entry, stay.exit)
  }
}

// Says that this is the fee of a leg that costs least for its length.
spec fn is_bargain(fee: Int, legs: [QuotedStay]) -> Bool {
  any best in legs {
    best.fee == fee and every leg in legs {
      best.fee * (leg.exit - leg.entry) <= leg.fee * (best.exit - best.entry)
    }
  }
}

// A stay that's left whole may be shorter than the shortest leg.
spec fn Report.is_split(self, legs: [QuotedStay], entry: Int, exit: Int) -> Bool {
  @is_parked(legs, entry)
    and legs[legs.size - 1].exit == exit
    and (legs.size == 1 or every leg in legs { @is_long_enough(leg.entry, leg.exit) })
}

// Says that the legs were quoted at these fees, and keep a car parked from `entry` without a break.
spec fn Report.is_parked(self, legs: [QuotedStay], entry: Int) -> Bool {
  legs.size > 0
    and legs[0].entry == entry
    and (every i in 1..legs.size { legs[i].entry == legs[i - 1].exit })
    and every leg in legs { @is_quoted(leg) }
}

spec fn Report.is_long_enough(self, entry: Int, exit: Int) -> Bool {
  exit - entry >= @splits.shortest_leg * @splits.quotes.grid.step
}

spec fn Report.is_quoted(self, stay: QuotedStay) -> Bool {
  @splits.quotes.grid.stay_at(stay.entry, stay.exit) is some(on_grid)
    and @splits.quotes.price(on_grid) == :fee(stay.fee)
}

fn Report.with_times(self, ticket: Ticket) -> QuotedStay {
  claim result.fee == ticket.fee
  claim @splits.quotes.grid.stay_at(result.entry, result.exit) == ticket.stay
  claim is_scaled(result, ticket, @splits.quotes.grid.step)
  claim @is_long_enough(result.entry, result.exit)
    == (ticket.stay.exit - ticket.stay.entry >= @splits.shortest_leg)
  require @splits.quotes.grid.has(ticket.stay)

  probed = @splits.quotes.grid
  QuotedStay {
    entry: probed.time_of(ticket.stay.entry),
    exit: probed.time_of(ticket.stay.exit),
    fee: ticket.fee,
  }
}
