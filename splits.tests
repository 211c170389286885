import ./garages { Garage, LegLength, quotes_until }

fn Splits.legs(self, entry: Int, exit: Int) -> List<(Int, Int, Int)>? {
  @cheapest(Stay { entry, exit })
    .map(legs => legs.map(leg => (leg.stay.entry, leg.stay.exit, leg.fee)))
}

test "a grace period can be used again and again, unless legs have to be longer" {
  quotes = quotes_until(6, (entry, exit) => :fee(if exit - entry == 1 { 0 } else { exit - entry }))
  expect Splits(quotes, 1, () => false).legs(1, 4) == some([(1, 2, 0), (2, 3, 0), (3, 4, 0)])
  expect Splits(quotes, 2, () => false).legs(1, 5) == some([(1, 5, 4)])
  expect Splits(quotes, 2, () => false).legs(1, 2) == some([(1, 2, 0)])
}

test "a split goes around a gap, and never through one" {
  splits = Splits(
    quotes_until(3, (entry, exit) => if entry == 0 and exit != 2 { :failed } else { :fee(7) }),
    1,
    () => false,
  )
  expect splits.legs(0, 3) == some([(0, 2, 7), (2, 3, 7)])
  expect splits.legs(0, 1) is none
}

test "the largest fees don't overflow" {
  most = Int.max_value()
  expect Splits(quotes_until(3, (_, _) => :fee(most)), 1, () => false).legs(0, 3)
    == some([(0, 3, most)])
}

test "a split is the cheapest of all, with the fewest legs" (garage: Garage, shortest: LegLength) {
  splits = Splits(garage.quotes(), shortest, () => false)
  for stay in garage.stays() {
    all = garage.all_splits(stay.entry, stay.exit, shortest)
    found = splits.cheapest(stay).map(legs => (legs.sum(leg => leg.fee), legs.size))
    expect found == all.map(fees => (fees.sum(), fees.size)).sorted().first()
  }
}
