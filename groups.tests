import ./garages { Garage, LegLength, quotes_until }
import ./parking { Answer }
import ./sorting { merge_all, sorted_runs }

fn summaries(last_point: Int, quote: fn(Int, Int) -> Answer) -> List<(Kind, Int, Int, Int)> {
  worst_first(Splits(quotes_until(last_point, quote), 1, () => false), () => false).map(group => {
    (group[0].cause.kind, group[0].cause.bargain, group[0].saving, group.size)
  })
}

test "a flat fee, an hourly rate and a garage that's all gaps have no oddities" {
  expect summaries(9, (_, _) => :fee(500)) == []
  expect summaries(9, (entry, exit) => :fee((exit - entry) * 300)) == []
  expect summaries(9, (_, _) => :failed) == []
}

test "a grace period is one group" {
  expect summaries(5, (entry, exit) => :fee((exit - entry - 1) * 100)) == [(:reenter, 0, 400, 10)]
}

test "legs that outlast the grace period show the rate behind it" {
  fees = [0, 0, 100, 500, 600]
  quotes = quotes_until(4, (entry, exit) => :fee(fees[exit - entry]))
  (shortest, bargain, saving) = each((1, 0, 600), (2, 100, 400))
  [group] =
    worst_first(Splits(quotes, shortest, () => false), () => false) else panic("there's one group")
  expect group[0] == Finding {
    cause: Cause { kind: :reenter, bargain },
    stay: Stay { entry: 0, exit: 4 },
    saving,
  }
}

test "a day rate that undercuts the hours is one group" {
  found =
    summaries(6, (entry, exit) => :fee(if exit - entry == 6 { 1000 } else { (exit - entry) * 300 }))
  expect found == [(:leave_later, 1000, 500, 2)]
}

test "the bargain is the best rate, which needn't be the lowest fee" {
  tickets = [
    Ticket { stay: Stay { entry: 0, exit: 1 }, fee: 300 },
    Ticket { stay: Stay { entry: 1, exit: 6 }, fee: 500 },
    Ticket { stay: Stay { entry: 6, exit: 12 }, fee: 600 },
  ]

  expect bargain(tickets).fee == 500
}

test "a saving that's too large to report is refused" {
  most = Int.max_value()
  expect summaries(2, (entry, exit) => :fee(if exit - entry == 2 { most } else { 0 }))
    == [(:reenter, 0, most, 1)]
  expect summaries(
    2,
    (entry, exit) => :fee(if exit - entry == 2 { most } else { -1 }),
  ) fails :saving_too_large
}

test "each oddity is in one group, and the worst come first" (garage: Garage, shortest: LegLength) {
  splits = Splits(garage.quotes(), shortest, () => false)
  groups = worst_first(splits, () => false)
  expect groups.map(group => -group[0].saving).is_sorted()
  expect Set.of(groups.map(group => group[0].cause)).size == groups.size
  for group in groups {
    expect group.all(found => found.cause == group[0].cause)
    expect group.map(found => (-found.saving, found.stay.length(), found.stay.entry)).is_sorted()
  }

  all = groups.flat_map(group => copy group)
  for stay in garage.stays() {
    for kind in Kind.all {
      savings = all
        .filter(found => found.stay == stay and found.cause.kind == kind)
        .map(found => i128(found.saving))
      expect savings.size <= 1
      expect savings.first() == find_oddity(splits, kind, stay).map(oddity => oddity.saving)
    }
  }
}

test "sorting in runs of any size gives the order of one stable sort" (garage: Garage) {
  findings = all_findings(Splits(garage.quotes(), 1, () => false), () => false)
  expect sort_by_rank(findings, each(1, 2, 3, 7, 100), () => false)
    == findings.sorted_by(found => (-found.saving, found.stay.exit - found.stay.entry))
}

// Counts down a test's checks, and says to stop at the last.
fn is_last(edit checks_left: Int) -> Bool {
  checks_left -= 1
  checks_left == 0
}

test "each stage of the search checks at least once in 32 items, and stops at once" {
  quotes = quotes_until(70, (entry, exit) => :fee((exit - entry).pow(2)))
  splits = Splits(quotes, 1, () => false)
  findings = all_findings(splits, () => false).sorted_by(found => found.rank())
  expect findings.size == 2415  // That's each stay of two steps or more.

  (stage, last) = (each(0..5), each(1, 2, 2415 / 32))
  var left = last
  match stage {
    0 => expect Splits(quotes, 1, () => is_last(edit left)) fails :stopped
    1 => expect all_findings(splits, () => is_last(edit left)) fails :stopped
    2 => expect sorted_runs(findings, 32, () => is_last(edit left)) fails :stopped
    3 => expect merge_all<Finding>(
      [findings[..9], findings[9..]],
      () => is_last(edit left),
    ) fails :stopped
    else => expect gather(findings, () => is_last(edit left)) fails :stopped
  }

  expect left == 0
}
