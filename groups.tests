import ./garages { Garage, LegLength, quotes_until }
import ./quotes { Answer }

fn summaries(last_point: Int, quote: fn(Int, Int) -> Answer) -> List<(Kind, Int, Int, Int)> {
  worst_first(Splits(quotes_until(last_point, quote), 1)).map(group => {
    (group[0].cause.kind, group[0].cause.bargain, group[0].saving, group.size)
  })
}

test "a flat fee, an hourly rate and a garage that's all gaps have no oddities" {
  expect summaries(9, (_, _) => :fee(500)) == []
  expect summaries(9, (entry, exit) => :fee((exit - entry) * 300)) == []
  expect summaries(9, (_, _) => :failed) == []
}

test "a grace period is one group" {
  expect summaries(5, (entry, exit) => :fee((exit - entry - 1) * 100)) == [(:reenter, 0, 400, 10)]
}

test "legs that outlast the grace period show the rate behind it" {
  fees = [0, 0, 100, 500, 600]
  quotes = quotes_until(4, (entry, exit) => :fee(fees[exit - entry]))
  (shortest, bargain, saving) = each((1, 0, 600), (2, 100, 400))
  [group] = worst_first(Splits(quotes, shortest)) else panic("there's one group")
  expect group[0] == Finding {
    cause: Cause { kind: :reenter, bargain },
    stay: Stay { entry: 0, exit: 4 },
    saving,
  }
}

test "a day rate that undercuts the hours is one group" {
  found =
    summaries(6, (entry, exit) => :fee(if exit - entry == 6 { 1000 } else { (exit - entry) * 300 }))
  expect found == [(:leave_later, 1000, 500, 2)]
}

test "the bargain is the best rate, which needn't be the lowest fee" {
  tickets = [
    Ticket { stay: Stay { entry: 0, exit: 1 }, fee: 300 },
    Ticket { stay: Stay { entry: 1, exit: 6 }, fee: 500 },
    Ticket { stay: Stay { entry: 6, exit: 12 }, fee: 600 },
  ]

  expect bargain(tickets).fee == 500
}

test "a saving that's too large to report is refused" {
  most = Int.max_value()
  expect summaries(2, (entry, exit) => :fee(if exit - entry == 2 { most } else { 0 }))
    == [(:reenter, 0, most, 1)]
  expect summaries(
    2,
    (entry, exit) => :fee(if exit - entry == 2 { most } else { -1 }),
  ) fails :saving_too_large
}

test "each oddity is in one group, and the worst come first" (garage: Garage, shortest: LegLength) {
  splits = Splits(garage.quotes(), shortest)
  groups = worst_first(splits)
  expect groups.map(group => -group[0].saving).is_sorted()
  expect Set.of(groups.map(group => group[0].cause)).size == groups.size
  for group in groups {
    expect group.all(found => found.cause == group[0].cause)
    expect group.map(found => (-found.saving, found.stay.length(), found.stay.entry)).is_sorted()
  }

  all = groups.flat_map(group => copy group)
  for stay in garage.stays() {
    for kind in Kind.all {
      savings = all
        .filter(found => found.stay == stay and found.cause.kind == kind)
        .map(found => i128(found.saving))
      expect savings.size <= 1
      expect savings.first() == find_oddity(splits, kind, stay).map(oddity => oddity.saving)
    }
  }
}
