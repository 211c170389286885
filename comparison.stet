// Compares an old report with a new one, and gives the results in seconds.

part of parking

import arrays

// A rise or a cut on a stay that was quoted in both reports. Its size is positive either way.
pub data FeeChange { entry: Int, exit: Int, older: Int, newer: Int, size: Int }

pub data Summary {
  stays: StayCounts,
  largest_rise: FeeChange?,
  largest_cut: FeeChange?,
  verdicts: [Int; 6],  // the number of oddities that have each
}

// An oddity whose saving changed, as each report shows it.
pub data Entry { kind: Kind, entry: Int, exit: Int, older: Oddity?, newer: Oddity? }

pub type Comparison { probed: Grid, prices: PriceSummary, verdicts: Verdicts }

// It calls `should_stop` very often, so that has to be quick.
export fn compare(older: Report, newer: Report, should_stop: fn() -> Bool) -> Comparison
    fails Problem {
  if mismatch(older.splits, newer.splits) is some(setting) { fail :mismatch(setting) }

  tariffs = Tariffs { older: older.splits.quotes, newer: newer.splits.quotes }
  prices = tariffs.summarize(should_stop)
  old_side = Side {
    savings: Savings(tariffs.older.grid, older.findings, should_stop),
    losses: Losses(tariffs.older, tariffs.newer, older.splits.shortest_leg, should_stop),
  }

  new_side = Side {
    savings: Savings(tariffs.newer.grid, newer.findings, should_stop),
    losses: Losses(tariffs.newer, tariffs.older, newer.splits.shortest_leg, should_stop),
  }

  Comparison {
    probed: tariffs.newer.grid,
    prices,
    verdicts: judge_all(old_side, new_side, should_stop),
  }
}

// Returns just the first that differs, since the later ones are counted in steps from the start.
fn mismatch(older: Splits, newer: Splits) -> Mismatch? {
  was = older.quotes.grid
  now = newer.quotes.grid
  if was.start != now.start { return :start }
  if was.step != now.step { return :step }
  if was.last_point != now.last_point { return :end }
  if was.longest_stay != now.longest_stay { return :longest_stay }
  if older.shortest_leg != newer.shortest_leg { return :shortest_leg }
  none
}

export fn Comparison.summary(self) -> Summary {
  Summary {
    stays: @prices.stays,
    largest_rise: @prices.largest_rise.map(move => fee_change(move, @probed)),
    largest_cut: @prices.largest_cut.map(move => fee_change(move, @probed)),
    verdicts: arrays.map(Verdict.all, verdict => @verdicts.count(verdict)),
  }
}

fn fee_change(move: Move, probed: Grid) -> FeeChange {
  FeeChange {
    entry: probed.time_of(move.stay.entry),
    exit: probed.time_of(move.stay.exit),
    older: move.older,
    newer: move.newer,
    size: move.size,
  }
}

// Returns the table of changes. Its ranges are in seconds, and hold only for times on the grid.
export fn changed_bands(older: Report, newer: Report) -> List<Band<Change>> {
  require older.splits.quotes.grid == newer.splits.quotes.grid

  in_points = Tariffs { older: older.splits.quotes, newer: newer.splits.quotes }.change_table()
  in_points.map(band => in_seconds(band, newer.splits.quotes.grid))
}

// Returns one of a verdict's entries, given the reports that were compared. The rank counts from 0,
// which has the largest difference in saving.
export fn Comparison.entry(
  self,
  older: Report,
  newer: Report,
  verdict: Verdict,
  rank: Int,
) -> Entry {
  require older.splits.quotes.grid == @probed and newer.splits.quotes.grid == @probed
  require verdict is not :unchanged and 0 <= rank < @verdicts.count(verdict)

  listed = @verdicts.lists[Int(verdict)][rank]
  Entry {
    kind: listed.kind,
    entry: @probed.time_of(listed.stay.entry),
    exit: @probed.time_of(listed.stay.exit),
    older: older.oddity_on(listed.kind, listed.stay),
    newer: newer.oddity_on(listed.kind, listed.stay),
  }
}

fn Report.oddity_on(self, kind: Kind, stay: Stay) -> Oddity? {
  require @splits.quotes.grid.has(stay)

  found = finding(@splits, kind, stay) catch _ { panic("a report's savings all fit") }
  @demonstrate(try found)
}
