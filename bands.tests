import ./garages { Garage, quotes_until }
import ./quotes { Price }

fn range(first: Int, last: Int) -> Range { Range { first, last } }

fn Range.has(self, n: Int) -> Bool { @first <= n <= @last }

test "a flat fee is one band" {
  expect price_table(quotes_until(24, (_, _) => :fee(500))) == [
    Band { entries: range(0, 23), exits: range(1, 24), lengths: range(1, 24), price: :fee(500) },
  ]
}

test "a rate by length has one band for each price, whenever the stay begins" {
  bands = price_table(quotes_until(24, (entry, exit) => :fee(min(exit - entry - 1, 3) * 100)))
  expect bands.map(band => (band.lengths, band.price)) == [
    (range(1, 1), :fee(0)),
    (range(2, 2), :fee(100)),
    (range(3, 3), :fee(200)),
    (range(4, 24), :fee(300)),
  ]
}

test "a rate by exit time has one band for each price, however long the stay is" {
  bands = price_table(quotes_until(24, (_, exit) => :fee(if exit < 18 { 900 } else { 500 })))
  expect bands.map(band => (band.exits, band.price))
    == [(range(1, 17), :fee(900)), (range(18, 24), :fee(500))]
}

test "gaps don't merge with free stays" {
  bands = price_table(quotes_until(9, (entry, _) => if entry < 4 { :failed } else { :fee(0) }))
  expect bands.map(band => (band.entries, band.price))
    == [(range(0, 3), :gap), (range(4, 8), :fee(0))]
}

test "each stay is in one band, which has its price and is no wider than its stays" (
  garage: Garage,
) {
  quotes = garage.quotes()
  var covered = List<Stay>()
  for band in price_table(quotes) {
    stays = garage.stays_in(band)
    expect stays.all(stay => quotes.price(stay) == band.price)
    expect band.entries == range_of(stays.map(stay => stay.entry))
    expect band.exits == range_of(stays.map(stay => stay.exit))
    expect band.lengths == range_of(stays.map(stay => stay.exit - stay.entry))
    covered.extend(stays)
  }

  expect covered.sorted_by(stay => (stay.entry, stay.exit)) == garage.stays()
}

fn Garage.stays_in(self, band: Band<Price>) -> List<Stay> {
  @stays().filter(stay => {
    band.entries.has(stay.entry)
      and band.exits.has(stay.exit)
      and band.lengths.has(stay.exit - stay.entry)
  })
}

test "no two bands with the same price could be one" (garage: Garage) {
  bands = price_table(garage.quotes())
  for i, band in bands {
    for other in bands[..i].filter(earlier => earlier.price == band.price) {
      stays = garage.stays_in(band) + garage.stays_in(other)
      smallest = Band {
        entries: range_of(stays.map(stay => stay.entry)),
        exits: range_of(stays.map(stay => stay.exit)),
        lengths: range_of(stays.map(stay => stay.exit - stay.entry)),
        price: band.price,
      }

      expect garage.stays_in(smallest).size > stays.size
    }
  }
}

fn range_of(numbers: [Int]) -> Range {
  sorted = numbers.sorted()
  range(sorted[0], sorted[sorted.size - 1])
}
