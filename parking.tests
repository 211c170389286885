const ten_minutes = Settings { start: 6000, end: 6600, step: 60, longest_stay: 300 }

test "a report has a price for probed stays alone" {
  report = probe(ten_minutes, (entry, exit) => {
    if entry == 6060 { :failed } else { :fee(exit - entry + 1) }
  })

  expect report.price(6000, 6120) == :fee(121)
  expect report.price(6060, 6120) == :gap
  expect report.price(6000, 6090) is none
  expect report.price(6000, 6360) is none
}

test "the table is in seconds" {
  report = probe(ten_minutes, (entry, exit) => :fee(if exit - entry <= 120 { 0 } else { 250 }))
  ranges = report.bands().map(band => {
    [band.entries, band.exits, band.lengths].map(range => (range.first, range.last))
  })

  expect ranges
    == [[(6000, 6540), (6060, 6600), (60, 120)], [(6000, 6420), (6180, 6600), (180, 300)]]
}

test "the shortest leg is rounded up to whole steps" {
  (shortest_leg, leg_count) =
    each((0, 4), (60, 4), (61, 2), (120, 2), (121, 1), (Int.max_value(), 1))
  settings = Settings { ..ten_minutes, shortest_leg }
  report = probe(settings, (entry, exit) => :fee((exit - entry).pow(2)))
  expect report.cheapest_split(6000, 6240) is some(:legs(legs)) and legs.size == leg_count
}

test "a group comes with its worst oddity, and has the others in order" {
  report = probe(
    ten_minutes,
    (entry, exit) => :fee(if entry == 6000 and exit == 6300 { 1 } else { exit - entry }),
  )
  [group] = report.groups() else panic("there's one group")
  worst = Oddity {
    stay: QuotedStay { entry: 6000, exit: 6240, fee: 240 },
    instead: [QuotedStay { entry: 6000, exit: 6300, fee: 1 }],
    saving: 239,
  }

  expect group == Group { kind: :leave_later, bargain: 1, count: 4, worst }
  expect List.filled_by(4, rank => report.oddity(0, rank).saving) == [239, 179, 119, 59]
}
