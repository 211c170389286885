// Compares an old report with a new one, and gives the results in seconds.

part of parking

// A rise or a cut on a stay that was quoted in both reports. Its size is positive either way.
pub data FeeChange { entry: Int, exit: Int, older: Int, newer: Int, size: Int }

pub data Summary {
  stays: StayCounts,
  largest_rise: FeeChange?,
  largest_cut: FeeChange?,
  verdicts: [Int; verdict_count],  // the number of oddities that have each
}

// An oddity whose saving changed, as each report shows it.
pub data OddityChange { kind: Kind, entry: Int, exit: Int, older: Oddity?, newer: Oddity? }

pub type Comparison { probed: Grid, prices: PriceSummary, verdicts: Verdicts }
  claim if @prices.largest_rise is some(move) { @probed.has(move.stay) }
  claim if @prices.largest_cut is some(move) { @probed.has(move.stay) }
  claim every list in @verdicts.lists {
    (every listed in list { @probed.has(listed.stay) })
      and every i in 1..list.size { list[i - 1].size >= list[i].size }
  }

// It calls `should_stop` very often, so that has to be quick.
export fn compare(older: Report, newer: Report, should_stop: fn() -> Bool) -> Comparison
    fails Problem {
  // Only a count could overflow, and that would take 2^62 stays.
  claim never panics except [StayCounts.add, Verdicts.count_unchanged]
  claim if succeeds { result.probed == newer.splits.quotes.grid }
  claim if succeeds {
    can_compare(older, newer) and tariffs_of(older, newer).is_summarized_by(result.prices)
  }

  claim if succeeds { result.verdicts.are_those_of(older.splits, newer.splits) }

  // The harm would be a failed quote that passes for a price cut.
  claim if succeeds and result.summary().largest_cut is some(cut) {
    older.price(cut.entry, cut.exit) == :fee(cut.older)
      and newer.price(cut.entry, cut.exit) == :fee(cut.newer)
      and cut.newer < cut.older
  }

  // It takes a mismatch, a stop or a change that's too large to make a comparison fail.
  claim (fails :mismatch(_)) == not can_compare(older, newer)
  claim if fails :mismatch(setting) { differs(setting, older.splits, newer.splits) }
  claim if succeeds { not tariffs_of(older, newer).has_too_large_a_move() }
  claim if fails :change_too_large {
    can_compare(older, newer) and tariffs_of(older, newer).has_too_large_a_move()
  }

  claim if fails {
    fails :mismatch(_) or fails :stopped or fails :change_too_large
  }

  // The harm would be a comparison that was stopped and passes for a finished one.
  claim (fails :stopped) == (stops.check_for_stop failed _)

  if mismatch(older.splits, newer.splits) is some(setting) { fail :mismatch(setting) }

  tariffs = tariffs_of(older, newer)
  prices = tariffs.summarize(should_stop)
  old_side = Side {
    splits: older.splits,
    savings: Savings(older.splits, older.findings, should_stop),
    losses: Losses(tariffs.older, tariffs.newer, older.splits.shortest_leg, should_stop),
  }

  new_side = Side {
    splits: newer.splits,
    savings: Savings(newer.splits, newer.findings, should_stop),
    losses: Losses(tariffs.newer, tariffs.older, newer.splits.shortest_leg, should_stop),
  }

  verdicts = judge_all(old_side, new_side, should_stop)

  // Without this step, the proof of Comparison's claims takes a long search.
  proof lists_are_on_the_grid(verdicts, older.splits, newer.splits)
  Comparison { probed: tariffs.newer.grid, prices, verdicts }
}

fn tariffs_of(older: Report, newer: Report) -> Tariffs {
  proved require older.splits.quotes.grid == newer.splits.quotes.grid

  Tariffs { older: older.splits.quotes, newer: newer.splits.quotes }
}

spec fn can_compare(older: Report, newer: Report) -> Bool {
  older.splits.quotes.grid == newer.splits.quotes.grid
    and older.splits.shortest_leg == newer.splits.shortest_leg
}

// Says that the setting differs, in seconds.
spec fn differs(setting: Mismatch, older: Splits, newer: Splits) -> Bool {
  was = older.quotes.grid
  now = newer.quotes.grid
  match setting {
    :start => was.start != now.start
    :step => was.step != now.step
    :end => was.time_of(was.last_point) != now.time_of(now.last_point)
    :longest_stay => was.longest_stay * was.step != now.longest_stay * now.step
    :shortest_leg => older.shortest_leg * was.step != newer.shortest_leg * now.step
  }
}

// Returns just the first that differs, since the later ones are counted in steps from the start.
fn mismatch(older: Splits, newer: Splits) -> Mismatch? {
  was = older.quotes.grid
  now = newer.quotes.grid
  if was.start != now.start { return :start }
  if was.step != now.step { return :step }
  if was.last_point != now.last_point { return :end }
  if was.longest_stay != now.longest_stay { return :longest_stay }
  if older.shortest_leg != newer.shortest_leg { return :shortest_leg }
  none
}

export fn Comparison.summary(self) -> Summary {
  claim never panics
  claim result.stays == @prices.stays
  claim is_in_seconds(result.largest_rise, @prices.largest_rise, @probed)
  claim is_in_seconds(result.largest_cut, @prices.largest_cut, @probed)
  claim every verdict: Verdict { result.verdicts[Int(verdict)] == @verdicts.count(verdict) }

  var verdicts = [0; verdict_count]
  for verdict in Verdict.all { verdicts[Int(verdict)] = @verdicts.count(verdict) }
  Summary {
    stays: @prices.stays,
    largest_rise: @prices.largest_rise.map(move => fee_change(move, @probed)),
    largest_cut: @prices.largest_cut.map(move => fee_change(move, @probed)),
    verdicts,
  }
}

spec fn is_in_seconds(shown: FeeChange?, found: Move?, probed: Grid) -> Bool {
  move = found else return shown is none
  shown is some(change)
    and probed.is_at(move.stay, change.entry, change.exit)
    and (change.older, change.newer, change.size) == (move.older, move.newer, move.size)
}

fn fee_change(move: Move, probed: Grid) -> FeeChange {
  FeeChange {
    entry: probed.time_of(move.stay.entry),
    exit: probed.time_of(move.stay.exit),
    older: move.older,
    newer: move.newer,
    size: move.size,
  }
}

// Returns the table of changes. Its ranges are in seconds, and hold only for times on the grid.
export fn changed_bands(older: Report, newer: Report) -> List<Band<Change>> {
  require older.splits.quotes.grid == newer.splits.quotes.grid
  claim never panics

  // A stay is in one band if its price changed, and in none if it didn't or wasn't probed.
  spec probed = newer.splits.quotes.grid
  claim every stay: Stay {
    result.count(band => holds(band, probed, stay))
      == if tariffs_of(older, newer).has_changed(stay) { 1 } else { 0 }
  }

  claim every stay: Stay {
    every band in result {
      if holds(band, probed, stay) {
        probed.has(stay)
          and band.price.older == older.splits.quotes.price(stay)
          and band.price.newer == newer.splits.quotes.price(stay)
      }
    }
  }

  // A band's first entry and first exit make a stay that's in it. Go shows that one's errors.
  claim every band in result {
    is_on_points(band, probed) and any stay: Stay {
      probed.is_at(stay, band.entries.first, band.exits.first) and holds(band, probed, stay)
    }
  }

  in_points = tariffs_of(older, newer).change_table()
  converted = in_points.map(band => in_seconds(band, newer.splits.quotes.grid))
  prove every stay: Stay {
    converted.count(band => holds(band, probed, stay)) == in_points.count(band => band.covers(stay))
  }

  converted
}

// Returns one of a verdict's oddities, given the reports that were compared. The rank counts from
// 0, which has the largest difference in saving.
export fn Comparison.oddity_change(
  self,
  older: Report,
  newer: Report,
  verdict: Verdict,
  rank: Int,
) -> OddityChange {
  require older.splits.quotes.grid == @probed and newer.splits.quotes.grid == @probed
  require verdict is not :unchanged and 0 <= rank < @verdicts.count(verdict)
  claim never panics

  spec due = @verdicts.lists[Int(verdict)][rank]
  claim result.kind == due.kind and @probed.is_at(due.stay, result.entry, result.exit)
  claim older.shows_any(result.older, due.kind, due.stay)
  claim newer.shows_any(result.newer, due.kind, due.stay)

  listed = @verdicts.lists[Int(verdict)][rank]
  OddityChange {
    kind: listed.kind,
    entry: @probed.time_of(listed.stay.entry),
    exit: @probed.time_of(listed.stay.exit),
    older: older.oddity_on(listed.kind, listed.stay),
    newer: newer.oddity_on(listed.kind, listed.stay),
  }
}

fn Report.oddity_on(self, kind: Kind, stay: Stay) -> Oddity? {
  require @splits.quotes.grid.has(stay)
  claim @shows_any(result, kind, stay)
  claim never panics

  found = finding(@splits, kind, stay) catch _ { panic("a report's savings all fit") }
  @demonstrate(try found)
}

// Says that this is the report's oddity of that kind on that stay, or none if it has none.
spec fn Report.shows_any(self, shown: Oddity?, kind: Kind, stay: Stay) -> Bool {
  saving = saving_on(@splits, kind, stay)
  if shown is some(oddity) { @shows_saving(oddity, kind, stay, saving) } else { saving == 0 }
}

// The harm would be two reports that are refused though they have the same stays, or compared
// though they don't.
pub proof fn just_the_same_stays_match(older: Report, newer: Report) {
  claim (older.splits.quotes.grid == newer.splits.quotes.grid) == every entry: Int, exit: Int {
    (older.price(entry, exit) is none) == (newer.price(entry, exit) is none)
  }

  if every entry: Int, exit: Int {
    (older.price(entry, exit) is none) == (newer.price(entry, exit) is none)
  } {
    has_the_corners_of(older, newer)
    has_the_corners_of(newer, older)
  }
}

// The harm would be an operator who puts the changes into the old table, and doesn't get the new
// one. This makes its calls as code does, since a lemma would start a long search for a proof that
// they return.
pub fn the_changes_make_the_new_table(older: Report, newer: Report) -> ProofOnly<Bool> {
  proved require can_compare(older, newer)
  claim result

  spec probed = newer.splits.quotes.grid
  old_table = older.bands()
  new_table = newer.bands()
  changed = changed_bands(older, newer)
  proof_only(
    every stay: Stay {
      every was in old_table, now in new_table {
        if holds(was, probed, stay) and holds(now, probed, stay) {
          if changed.first_where(band => holds(band, probed, stay)) is some(change) {
            change.price.older == was.price and change.price.newer == now.price
          } else {
            was.price == now.price
          }
        }
      }
    }
  )
}

// The harm would be an oddity that's left out of the verdicts, or is in two of them.
pub proof fn each_oddity_has_one_verdict(older: Report, newer: Report, kind: Kind, stay: Stay) {
  claim Verdict.all.count(verdict => is_verdict(verdict, older.splits, newer.splits, kind, stay))
    == if older.has_oddity(kind, stay) or newer.has_oddity(kind, stay) { 1 } else { 0 }
}

spec fn Report.has_oddity(self, kind: Kind, stay: Stay) -> Bool {
  any group in @findings {
    any found in group { found.cause.kind == kind and found.stay == stay }
  }
}

// The harm would be an oddity that looks new, larger, smaller or mended because a quote failed.
pub proof fn no_gap_decides_a_verdict(
  older: Report,
  newer: Report,
  verdict: Verdict,
  kind: Kind,
  stay: Stay,
) {
  require can_compare(older, newer) and is_verdict(verdict, older.splits, newer.splits, kind, stay)
  require older.splits.quotes.grid.has(stay)
  require find_oddity(older.splits, kind, stay) returns _
    and find_oddity(newer.splits, kind, stay) returns _
  claim if verdict is :new | :larger { is_undone_by_fees(newer.splits, older.splits, kind, stay) }
  claim if verdict is :mended | :smaller {
    is_undone_by_fees(older.splits, newer.splits, kind, stay)
  }

  // The reason is the same either way, with the reports swapped.
  if verdict is :new | :larger { only_fees_undo(newer.splits, older.splits, kind, stay) }
  if verdict is :mended | :smaller { only_fees_undo(older.splits, newer.splits, kind, stay) }
}

// Says that the stays that show `higher`'s oddity were all quoted in `lower` too, and that one of
// them has another fee there.
spec fn is_undone_by_fees(higher: Splits, lower: Splits, kind: Kind, stay: Stay) -> Bool {
  higher.quotes.grid.has(stay)
    and find_oddity(higher, kind, stay) is some(oddity)
    and is_priced(lower.quotes, stay)
    and (every leg in oddity.instead { is_priced(lower.quotes, leg.stay) })
    and (not lower.quotes.issued(oddity.ticket)
      or any leg in oddity.instead { not lower.quotes.issued(leg) })
}

spec fn is_priced(quotes: Quotes, stay: Stay) -> Bool {
  quotes.grid.has(stay) and quotes.price(stay) is :fee(_)
}
