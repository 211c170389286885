import ./garages { Garage, collect }

test "each stay is asked about once, by its times" {
  var asked = List<(Int, Int)>()
  _ = collect(Grid(100, 130, 10, 20), (entry, exit) => {
    asked.push((entry, exit))
    :fee(0)
  })

  expect asked == [(100, 110), (100, 120), (110, 120), (110, 130), (120, 130)]
}

test "fees are kept as quoted, and failures as gaps" (garage: Garage) {
  quotes = garage.quotes()
  for stay in garage.stays() {
    expected: Price = if garage.quote(stay.entry, stay.exit) is :fee(n) { :fee(n) } else { :gap }
    expect quotes.price(stay) == expected
  }
}

test "nothing is asked after billing says to stop" {
  var count = 0
  expect collect(Grid(0, 9, 1, 9), (_, _) => {
    count += 1
    if count == 3 { :stop } else { :failed }
  }) fails :stopped

  expect count == 3
}

test "a stop ends a stay's retries" {
  var count = 0
  expect collect(
    Grid(0, 9, 1, 9),
    (_, _) => {
      count += 1
      if count == 3 { :stop } else { :failed }
    },
    Retries { per_stay: 5, in_all: 99 },
  ) fails :stopped

  expect count == 3
}
