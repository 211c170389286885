// Compares an old report with a new one, and gives the results in seconds.

part of parking

// A rise or a cut on a stay that was quoted in both reports. Its size is positive either way.
pub data FeeChange { entry: Int, exit: Int, older: Int, newer: Int, size: Int }

pub data Summary { stays: StayCounts, largest_rise: FeeChange?, largest_cut: FeeChange? }

pub type Comparison { probed: Grid, prices: PriceSummary }

// It calls `should_stop` very often, so that has to be quick.
export fn compare(older: Report, newer: Report, should_stop: fn() -> Bool) -> Comparison
    fails Problem {
  if mismatch(older.splits, newer.splits) is some(setting) { fail :mismatch(setting) }

  tariffs = Tariffs { older: older.splits.quotes, newer: newer.splits.quotes }
  Comparison { probed: newer.splits.quotes.grid, prices: tariffs.summarize(should_stop) }
}

// Returns just the first that differs, since the later ones are counted in steps from the start.
fn mismatch(older: Splits, newer: Splits) -> Mismatch? {
  was = older.quotes.grid
  now = newer.quotes.grid
  if was.start != now.start { return :start }
  if was.step != now.step { return :step }
  if was.last_point != now.last_point { return :end }
  if was.longest_stay != now.longest_stay { return :longest_stay }
  if older.shortest_leg != newer.shortest_leg { return :shortest_leg }
  none
}

export fn Comparison.summary(self) -> Summary {
  Summary {
    stays: @prices.stays,
    largest_rise: @prices.largest_rise.map(move => fee_change(move, @probed)),
    largest_cut: @prices.largest_cut.map(move => fee_change(move, @probed)),
  }
}

fn fee_change(move: Move, probed: Grid) -> FeeChange {
  FeeChange {
    entry: probed.time_of(move.stay.entry),
    exit: probed.time_of(move.stay.exit),
    older: move.older,
    newer: move.newer,
    size: move.size,
  }
}

// Returns the table of changes. Its ranges are in seconds, and hold only for times on the grid.
export fn changed_bands(older: Report, newer: Report) -> List<Band<Change>> {
  require older.splits.quotes.grid == newer.splits.quotes.grid

  in_points = Tariffs { older: older.splits.quotes, newer: newer.splits.quotes }.change_table()
  in_points.map(band => in_seconds(band, newer.splits.quotes.grid))
}
