import ./model { Model, band_has }

const ten_minutes = Settings { start: 6000, end: 6600, step: 60, longest_stay: 300 }

test "a report has a price for probed stays alone" {
  report = probe(
    ten_minutes,
    (entry, exit) => {
      if entry == 6060 { :failed } else { :fee(exit - entry + 1) }
    },
    () => false,
  )

  expect report.price(6000, 6120) == :fee(121)
  expect report.price(6060, 6120) == :gap
  expect report.price(6000, 6090) is none
  expect report.price(6000, 6360) is none
}

test "the table is in seconds" {
  report = probe(
    ten_minutes,
    (entry, exit) => :fee(if exit - entry <= 120 { 0 } else { 250 }),
    () => false,
  )
  ranges = report.bands().map(band => {
    [band.entries, band.exits, band.lengths].map(range => (range.first, range.last))
  })

  expect ranges
    == [[(6000, 6540), (6060, 6600), (60, 120)], [(6000, 6420), (6180, 6600), (180, 300)]]
}

test "the shortest leg is rounded up to whole steps" {
  (shortest_leg, leg_count) =
    each((0, 4), (60, 4), (61, 2), (120, 2), (121, 1), (Int.max_value(), 1))
  settings = Settings { ..ten_minutes, shortest_leg }
  report = probe(settings, (entry, exit) => :fee((exit - entry).pow(2)), () => false)
  expect report.cheapest_split(6000, 6240) is some(:legs(legs)) and legs.size == leg_count
}

test "a group comes with its worst oddity, and has the others in order" {
  report = probe(
    ten_minutes,
    (entry, exit) => :fee(if entry == 6000 and exit == 6300 { 1 } else { exit - entry }),
    () => false,
  )
  [group] = report.groups() else panic("there's one group")
  worst = Oddity {
    stay: QuotedStay { entry: 6000, exit: 6240, fee: 240 },
    instead: [QuotedStay { entry: 6000, exit: 6300, fee: 1 }],
    saving: 239,
  }

  expect group == Group { kind: :leave_later, bargain: 1, count: 4, worst }
  expect List.filled_by(4, rank => report.oddity(0, rank).saving) == [239, 179, 119, 59]
}

test "settings that can't be probed are refused before anything is asked" {
  (settings, problem) = each(
    (Settings { ..ten_minutes, step: 0 }, Problem.step_not_positive),
    (Settings { ..ten_minutes, end: 6059 }, Problem.no_stays),
    (Settings { ..ten_minutes, longest_stay: 59 }, Problem.no_stays),
    (Settings { ..ten_minutes, start: Int.min_value() }, Problem.too_wide),
    (Settings { ..ten_minutes, shortest_leg: -1 }, Problem.negative_leg),
    (Settings { ..ten_minutes, most_stays: -1 }, Problem.negative_limit),
    (Settings { ..ten_minutes, retries: -1 }, Problem.negative_retries),
    (Settings { ..ten_minutes, most_stays: 39 }, Problem.too_many_stays(40)),
    (
      Settings {
        start: 0,
        end: Int.max_value(),
        step: 1,
        longest_stay: Int.max_value(),
        most_stays: Int.max_value(),
      },
      Problem.too_many_stays(none),
    ),
  )

  var refusal: Problem? = none
  {
    _ = probe(settings, (_, _) => panic("nothing should be asked"), () => false)
  } catch e {
    refusal = e
  }

  expect refusal == problem
}

test "billing is asked about the model's stays, once each" (seed: u64) {
  model = Model.draw(seed)
  var asked = List<(Int, Int)>()
  _ = probe(
    model.settings,
    (entry, exit) => {
      asked.push((entry, exit))
      :failed
    },
    () => false,
  )

  expect asked == model.fees.keys()
}

test "the tries and the prices are the model's, whatever the limit leaves over" (seed: u64) {
  drawn = Model.draw(seed)
  slips = drawn.draw_slips(seed)
  (retries, spare) = each((0, 9), (1, 9999), (3, 9999), (2, 0), (2, 9), (Int.max_value(), 99))
  settings = Settings { ..drawn.settings, retries, most_stays: drawn.fees.size + spare }
  var asked = List<(Int, Int)>(), tries = Map<(Int, Int), Int>()
  report = probe(
    settings,
    (entry, exit) => {
      asked.push((entry, exit))
      tries.increment((entry, exit))
      if tries[(entry, exit)] <= slips[(entry, exit)] { :failed } else { drawn.quote(entry, exit) }
    },
    () => false,
  )

  (expected, model) = Model { ..drawn, settings }.retried(slips)
  expect asked == expected
  for (entry, exit), _ in model.fees {
    expect report.price(entry, exit) == model.price(entry, exit)
  }

  short = model.fees.count((stay, fee) => fee is none and tries[stay] - 1 < retries)
  expect report.gaps_short_of_retries() == short
}

test "the limit has to allow the model's stays, and no more" (seed: u64) {
  model = Model.draw(seed)
  stays = model.fees.size
  _ = probe(Settings { ..model.settings, most_stays: stays }, (_, _) => :failed, () => false)
  expect probe(
    Settings { ..model.settings, most_stays: stays - 1 },
    (_, _) => panic("nothing should be asked"),
    () => false,
  ) fails :too_many_stays(count) and count == stays
}

test "the table and the lookups have the model's prices, and no others" (seed: u64) {
  model = Model.draw(seed)
  report = model.report()
  bands = report.bands()
  expect bands.map(band => (band.entries.first, band.exits.first)).is_sorted()
  for entry in model.times {
    for exit in model.times {
      var expected: Price? = none
      if model.fees.has((entry, exit)) {
        expected = if model.quoted(entry, exit) is some(stay) { :fee(stay.fee) } else { :gap }
      }

      covering = bands.filter(band => band_has(band, entry, exit))
      expect covering.size <= 1
      expect covering.first().map(band => band.price) == expected
      expect report.price(entry, exit) == expected
      if model.settings.step > 1 {
        expect report.price(entry + 1, exit) is none and report.price(entry, exit + 1) is none
      }
    }
  }
}

test "each split is one that the model allows, and as good as its best" (seed: u64) {
  model = Model.draw(seed)
  report = model.report()
  best = model.cheapest_splits()
  for (entry, exit), _ in model.fees {
    match report.cheapest_split(entry, exit) else panic("the stay was probed") {
      :gap => expect not best.has((entry, exit))
      :legs(legs) => {
        expect best.get((entry, exit)) == (legs.sum(leg => leg.fee), legs.size)
        expect [entry] + legs.map(leg => leg.exit) == legs.map(leg => leg.entry) + [exit]
        for leg in legs {
          expect model.quoted(leg.entry, leg.exit) == leg
          expect legs.size == 1 or leg.exit - leg.entry >= model.settings.shortest_leg
        }
      }
    }
  }
}

// Returns the model's groups, each with its kind and its bargain. Equally good splits can have
// different legs, so those come from the report, whose splits the test above checks.
fn Model.groups(self, report: Report) -> Map<(Kind, Int), List<Oddity>> {
  var oddities = List<(Kind, Oddity)>()
  for (entry, exit), _ in @fees {
    stay = @quoted(entry, exit) else continue
    var choices = List<(Kind, List<QuotedStay>)>()
    if @cheapest_later(entry, exit) is some(later) { choices.push((:leave_later, [later])) }
    if report.cheapest_split(entry, exit) is some(:legs(legs)) { choices.push((:reenter, legs)) }
    for (kind, instead) in choices {
      saving = stay.fee - instead.sum(leg => leg.fee)
      if saving > 0 { oddities.push((kind, Oddity { stay, instead, saving })) }
    }
  }

  oddities.sort_by(((_, odd)) => (-odd.saving, odd.stay.exit - odd.stay.entry, odd.stay.entry))
  var groups = Map<(Kind, Int), List<Oddity>>()
  for (kind, oddity) in oddities {
    by_rate = oddity.instead.sorted_by(leg => F64(leg.fee) / F64(leg.exit - leg.entry))
    groups.get_or_insert((kind, by_rate[0].fee), []).push(oddity)
  }

  groups
}

test "the groups and their oddities are the model's, in its order" (seed: u64) {
  model = Model.draw(seed)
  report = model.report()
  groups = report.groups()
  expected = model.groups(report)
  expect groups.map(group => (group.kind, group.bargain)) == expected.keys()
  for index, group in groups {
    oddities = List.filled_by(group.count, rank => report.oddity(index, rank))
    expect expected.get((group.kind, group.bargain)) == oddities
    expect group.worst == oddities[0]
  }
}
