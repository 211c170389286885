import ./garages { Garage, LegLength, quotes_until }

fn ticket(entry: Int, exit: Int, fee: Int) -> Ticket { Ticket { stay: Stay { entry, exit }, fee } }

test "leaving later is shown by the soonest of the cheapest exits" {
  fees = [0, 500, 900, 800, 400, 400, 700]
  splits = Splits(quotes_until(6, (_, exit) => :fee(fees[exit])), 1, () => false)
  expect find_oddity(splits, :leave_later, Stay { entry: 0, exit: 2 })
    == OddityInPoints { ticket: ticket(0, 2, 900), instead: [ticket(0, 4, 400)], saving: 500 }
  expect find_oddity(splits, :leave_later, Stay { entry: 0, exit: 4 }) is none
}

test "reentering is shown by its legs, even to save one cent" {
  splits = Splits(
    quotes_until(2, (entry, exit) => :fee(if exit - entry == 1 { 100 } else { 201 })),
    1,
    () => false,
  )
  expect find_oddity(splits, :reenter, Stay { entry: 0, exit: 2 }) == OddityInPoints {
    ticket: ticket(0, 2, 201),
    instead: [ticket(0, 1, 100), ticket(1, 2, 100)],
    saving: 1,
  }
}

test "the shortest leg limits reentering, and not leaving later" {
  fees = [0, 100, 50, 900, 900]
  splits = Splits(quotes_until(4, (entry, exit) => :fee(fees[exit - entry])), 3, () => false)
  expect find_oddity(splits, :reenter, Stay { entry: 0, exit: 4 }) is none
  expect find_oddity(splits, :leave_later, Stay { entry: 0, exit: 1 })
    == OddityInPoints { ticket: ticket(0, 1, 100), instead: [ticket(0, 2, 50)], saving: 50 }
}

test "a failed quote isn't a bargain" {
  quotes = quotes_until(4, (entry, exit) => if exit == 3 { :failed } else { :fee(exit - entry) })
  stay = Stay { entry: each(0, 1), exit: each(2, 3, 4) }
  expect find_oddity(Splits(quotes, 1, () => false), each(Kind.all), stay) is none
}

test "the saving is the most that a search of everything finds" (
  garage: Garage,
  shortest: LegLength,
) {
  splits = Splits(garage.quotes(), shortest, () => false)
  for stay in garage.stays() {
    for kind in Kind.all {
      costs = match kind {
        :leave_later => garage.later_fees(stay)
        :reenter => garage.all_splits(stay.entry, stay.exit, shortest).map(fees => fees.sum())
      }

      var expected: i128? = none
      if garage.quote(stay.entry, stay.exit) is :fee(fee)
          and costs.min() is some(least)
          and least < fee {
        expected = i128(fee - least)
      }

      expect find_oddity(splits, kind, stay).map(found => found.saving) == expected
    }
  }
}
