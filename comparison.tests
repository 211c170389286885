import ./model { Model, band_has }

const three_steps = Settings { start: 600, end: 780, step: 60, longest_stay: 180 }

fn flat_report(settings: Settings, fee: Int) -> Report {
  probe(settings, (_, _) => :fee(fee), () => false)
}

test "reports that differ are refused, by the first thing that differs" {
  (settings, expected) = each(
    (Settings { ..three_steps, start: 660 }, Mismatch.start),
    (Settings { ..three_steps, start: 601, end: 781 }, Mismatch.start),
    (Settings { ..three_steps, step: 30 }, Mismatch.step),
    (Settings { ..three_steps, end: 779 }, Mismatch.end),
    (Settings { ..three_steps, end: 840 }, Mismatch.end),
    (Settings { ..three_steps, longest_stay: 179 }, Mismatch.longest_stay),
    (Settings { ..three_steps, shortest_leg: 61 }, Mismatch.shortest_leg),
  )

  (usual, other) = (flat_report(three_steps, 1), flat_report(settings, 1))
  expect compare(usual, other, () => false) fails :mismatch(found) and found == expected
  expect compare(other, usual, () => false) fails :mismatch(found) and found == expected
}

test "settings that round to the same stays and shortest leg match" {
  settings = Settings {
    ..three_steps,
    end: 839,
    longest_stay: 999,
    shortest_leg: 60,
    most_stays: 6,
  }

  comparison = compare(flat_report(three_steps, 1), flat_report(settings, 1), () => false)
  expect comparison.summary().stays == StayCounts { same: 6 }
}

test "a rise or a cut has to fit in 64 bits" {
  one_stay = Settings { ..three_steps, end: 660 }
  (low, high) = each((0, Int.max_value()), (Int.min_value(), -1))
  (cheap, dear) = (flat_report(one_stay, low), flat_report(one_stay, high))
  expect compare(cheap, dear, () => false).summary().largest_rise?.size == Int.max_value()
  expect compare(dear, cheap, () => false).summary().largest_cut?.size == Int.max_value()

  (cheaper, dearer) = (flat_report(one_stay, min(low, -1)), flat_report(one_stay, max(high, 0)))
  expect compare(cheaper, dearer, () => false) fails :change_too_large
  expect compare(dearer, cheaper, () => false) fails :change_too_large
}

test "the counts, and the largest rise and cut, are the model's" (seed: u64) {
  older = Model.draw(seed)
  newer = older.changed(seed)
  var quoted = List<FeeChange>(), gaps = List<(Bool, Bool)>()
  for (entry, exit), was in older.fees {
    now = newer.quoted(entry, exit)?.fee
    gaps.push((was is none, now is none))
    if was is some(from) and now is some(to) {
      quoted.push(FeeChange { entry, exit, older: from, newer: to, size: (to - from).abs() })
    }
  }

  quoted.sort_by(change => (-change.size, change.exit - change.entry, change.entry))
  rises = quoted.filter(change => change.newer > change.older)
  cuts = quoted.filter(change => change.newer < change.older)
  summary = compare(older.report(), newer.report(), () => false).summary()
  expect summary.largest_rise == rises.first() and summary.largest_cut == cuts.first()
  expect summary.stays == StayCounts {
    dearer: rises.size,
    cheaper: cuts.size,
    same: quoted.count(change => change.size == 0),
    newly_failed: gaps.count(gap => gap == (false, true)),
    newly_quoted: gaps.count(gap => gap == (true, false)),
    failed_in_both: gaps.count(gap => gap == (true, true)),
  }
}

test "each stay that changed is in one band, which has both of its prices" (seed: u64) {
  older = Model.draw(seed)
  newer = older.changed(seed)
  bands = changed_bands(older.report(), newer.report())
  for entry in older.times {
    for exit in older.times {
      found = bands.filter(band => band_has(band, entry, exit)).map(band => band.price)
      if older.price(entry, exit) is some(was)
          and newer.price(entry, exit) is some(now)
          and was != now {
        expect found == [Change { older: was, newer: now }]
      } else {
        expect found.is_empty()
      }
    }
  }
}

test "changes are merged and ordered as prices are" (seed: u64) {
  older = Model.draw(seed)
  newer = older.changed(seed)

  // This garage has a fee of its own for each pair of prices, and a gap where nothing changed.
  var fees = Map<(Int?, Int?), Int>()
  stand_in = probe(
    older.settings,
    (entry, exit) => {
      pair = (older.quoted(entry, exit)?.fee, newer.quoted(entry, exit)?.fee)
      unused = fees.size
      if pair.0 == pair.1 { :failed } else { :fee(fees.get_or_insert(pair, unused)) }
    },
    () => false,
  )

  expected = stand_in.bands().filter(band => band.price is not :gap)
  expect changed_bands(older.report(), newer.report())
      .map(band => (band.entries, band.exits, band.lengths))
    == expected.map(band => (band.entries, band.exits, band.lengths))
}

// Returns all that a report's groups list, by kind, entry and exit.
fn Report.listed(self) -> Map<(Kind, Int, Int), Oddity> {
  var listed = Map<(Kind, Int, Int), Oddity>()
  for index, group in @groups() {
    for rank in 0..group.count {
      oddity = @oddity(index, rank)
      listed[(group.kind, oddity.stay.entry, oddity.stay.exit)] = oddity
    }
  }

  listed
}

fn OddityChange.savings(self) -> (Int, Int) { (@older?.saving else 0, @newer?.saving else 0) }

// Says whether a stay that bears on the oddity is a gap in this model, but was quoted in the
// other.
fn Model.lacks_a_quote(self, other: Model, odd: OddityChange) -> Bool {
  @fees.any(((entry, exit), fee) => {
    bears = (entry, exit) == (odd.entry, odd.exit) or match odd.kind {
      :leave_later => entry == odd.entry and exit > odd.exit
      :reenter => entry >= odd.entry and exit <= odd.exit and exit - entry >= @settings.shortest_leg
    }

    bears and fee is none and other.quoted(entry, exit) is not none
  })
}

fn model_verdict(older: Model, newer: Model, odd: OddityChange) -> Verdict {
  (was, now) = odd.savings()
  if was == now { return :unchanged }
  if was < now and older.lacks_a_quote(newer, odd) { return :unsure }
  if now < was and newer.lacks_a_quote(older, odd) { return :unsure }
  if odd.older is none { return :new }
  if odd.newer is none { return :mended }
  if now > was { :larger } else { :smaller }
}

test "the verdicts and their lists are the model's, in its order" (seed: u64) {
  first = Model.draw(seed)
  (older, newer) = if seed % 2 == 0 {
    (first, first.changed(seed))
  } else {
    (first.changed(seed), first)
  }

  (old_report, new_report) = (older.report(), newer.report())
  (was, now) = (old_report.listed(), new_report.listed())
  var oddities = Set.of(was.keys() + now.keys()).keys().map(key => {
    OddityChange {
      kind: key.0,
      entry: key.1,
      exit: key.2,
      older: was.get(key),
      newer: now.get(key),
    }
  })

  oddities.sort_by(odd => {
    (from, to) = odd.savings()
    (-(to - from).abs(), odd.exit - odd.entry, odd.entry, odd.kind is :reenter)
  })

  by_verdict = oddities.group_by(odd => model_verdict(older, newer, odd))
  comparison = compare(old_report, new_report, () => false)
  for verdict in Verdict.all {
    expected = by_verdict.get(verdict) else []
    expect comparison.summary().verdicts[Int(verdict)] == expected.size
    if verdict is :unchanged { continue }
    for rank, odd in expected {
      expect comparison.oddity_change(old_report, new_report, verdict, rank) == odd
    }
  }
}

test "a comparison checks often, and stops at whichever check says to" {
  settings = Settings { start: 0, end: 70, step: 1, longest_stay: 70 }
  older = probe(settings, (entry, exit) => :fee((exit - entry).pow(2)), () => false)
  newer = probe(settings, (entry, exit) => :fee((exit - entry).pow(3)), () => false)
  var checks = 0
  _ = compare(older, newer, () => {
    checks += 1
    false
  })

  // There are four passes over the 2,485 stays, and one over each report's 2,415 oddities.
  expect checks >= (4 * 2485 + 2 * 2415) / 32
  for last in 1..=checks {
    var left = last
    expect compare(older, newer, () => {
      left -= 1
      left == 0
    }) fails :stopped

    expect left == 0
  }
}
