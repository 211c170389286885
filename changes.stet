// Compares the prices of two probes, stay by stay.

must only panic explicitly

import ./bands { Band, Priced, price_table }
import ./grid { Grid, Stay, comes_before }
import ./problems { Problem }
import ./quotes { Price, Quotes, Ticket }
import ./stops { check_for_stop, check_now_and_then }

// The old and the new quotes for the same stays.
pub data Tariffs { older: read Quotes, newer: read Quotes } where older.grid == newer.grid

pub data Change { older: Price, newer: Price }

// The stays that didn't change all have one price here, which is none.
pub Tariffs is Priced {
  fn stays(self) -> Grid { @newer.grid }

  fn price_of(self, stay: Stay) -> Change? {
    change = Change { older: @older.price(stay), newer: @newer.price(stay) }
    if change.older != change.newer { change } else { none }
  }
}

// Returns the bands of the stays whose price changed, merged and ordered as a price table's are.
pub fn Tariffs.change_table(self) -> List<Band<Change>> {
  claim never panics
  claim every stay: Stay {
    result.count(band => band.covers(stay)) == if @has_changed(stay) { 1 } else { 0 }
  }

  claim every band in result {
    band.is_within(@newer.grid) and band.covers(band.first_stay()) and every stay: Stay {
      if band.covers(stay) {
        @has_changed(stay)
          and band.price.older == @older.price(stay)
          and band.price.newer == @newer.price(stay)
      }
    }
  }

  all = price_table(self)
  var changed = List<Band<Change>>()
  for at, band in all {
    invariant every stay: Stay {
      changed.count(kept => kept.covers(stay))
        == if @has_changed(stay) { all[..at].count(seen => seen.covers(stay)) } else { 0 }
    }

    price = band.price else continue
    changed.push(Band { entries: band.entries, exits: band.exits, lengths: band.lengths, price })
  }

  changed
}

pub spec fn Tariffs.has_changed(self, stay: Stay) -> Bool {
  @newer.grid.has(stay) and @older.price(stay) != @newer.price(stay)
}

pub data StayCounts {
  dearer: Int = 0,
  cheaper: Int = 0,
  same: Int = 0,
  newly_failed: Int = 0,
  newly_quoted: Int = 0,
  failed_in_both: Int = 0,
}

pub fn StayCounts.add(edit self, older: Price, newer: Price) {
  claim every outcome: Outcome {
    @of(outcome) == (old self).of(outcome) + if is_outcome(outcome, older, newer) { 1 } else { 0 }
  }

  match (older, newer) {
    (:fee(was), :fee(now)) if now > was => @dearer += 1
    (:fee(was), :fee(now)) if now < was => @cheaper += 1
    (:fee(_), :fee(_)) => @same += 1
    (:fee(_), :gap) => @newly_failed += 1
    (:gap, :fee(_)) => @newly_quoted += 1
    (:gap, :gap) => @failed_in_both += 1
  }
}

pub type Outcome = dearer | cheaper | same | newly_failed | newly_quoted | failed_in_both

pub spec fn StayCounts.of(self, outcome: Outcome) -> Int {
  match outcome {
    :dearer => @dearer
    :cheaper => @cheaper
    :same => @same
    :newly_failed => @newly_failed
    :newly_quoted => @newly_quoted
    :failed_in_both => @failed_in_both
  }
}

// It checks `StayCounts.add`, so keep them apart.
spec fn is_outcome(outcome: Outcome, older: Price, newer: Price) -> Bool {
  match outcome {
    :dearer => older is :fee(was) and newer is :fee(now) and was < now
    :cheaper => older is :fee(was) and newer is :fee(now) and was > now
    :same => older is not :gap and newer == older
    :newly_failed => older is not :gap and newer is :gap
    :newly_quoted => older is :gap and newer is not :gap
    :failed_in_both => older is :gap and newer is :gap
  }
}

// Counts the probed stays that have this outcome, and an entry before this point.
pub spec fn Tariffs.count(self, outcome: Outcome, point: Int) -> Int {
  if not 0 < point <= @newer.grid.last_point { return 0 }
  @count(outcome, point - 1) + @row_count(outcome, point - 1, @newer.grid.last_exit(point - 1))
}

spec fn Tariffs.row_count(self, outcome: Outcome, entry: Int, last_exit: Int) -> Int {
  stay = Stay { entry, exit: last_exit }
  if not @newer.grid.has(stay) { return 0 }
  @row_count(outcome, entry, last_exit - 1)
    + if is_outcome(outcome, @older.price(stay), @newer.price(stay)) { 1 } else { 0 }
}

// A rise or a cut. Its size is positive either way.
pub data Move { stay: Stay, older: Int, newer: Int, size: Int }
  where size > 0 and 0 <= stay.entry < stay.exit

pub data PriceSummary {
  stays: StayCounts = StayCounts {},
  largest_rise: Move? = none,
  largest_cut: Move? = none,
}

pub fn Tariffs.summarize(self, should_stop: fn() -> Bool) -> PriceSummary fails Problem {
  claim if succeeds { @is_summarized_by(result) }
  claim if succeeds { not @has_too_large_a_move() }
  claim (fails :stopped) == (check_for_stop failed _)
  claim if fails {
    fails :stopped or fails :change_too_large and @has_too_large_a_move()
  }

  var summary = PriceSummary {}
  for entry in 0..@newer.grid.last_point {
    // The summary counts the stays with earlier entries.
    invariant every outcome: Outcome { summary.stays.of(outcome) == @count(outcome, entry) }

    // It has their largest rise,
    invariant @is_largest(summary.largest_rise, true, entry, 0)

    // and their largest cut.
    invariant @is_largest(summary.largest_cut, false, entry, 0)

    for exit in entry + 1..@newer.grid.last_exit(entry) + 1 {
      invariant every outcome: Outcome {
        summary.stays.of(outcome) == @count(outcome, entry) + @row_count(outcome, entry, exit - 1)
      }

      invariant @is_largest(summary.largest_rise, true, entry, exit)
      invariant @is_largest(summary.largest_cut, false, entry, exit)

      check_now_and_then(exit - entry - 1, should_stop)
      stay = Stay { entry, exit }
      summary.stays.add(@older.price(stay), @newer.price(stay))
      move = @move(stay) else continue
      if move.newer > move.older {
        summary.largest_rise = larger(summary.largest_rise, move)
      } else {
        summary.largest_cut = larger(summary.largest_cut, move)
      }
    }
  }

  summary
}

pub spec fn Tariffs.is_summarized_by(self, summary: PriceSummary) -> Bool {
  (every outcome: Outcome {
    summary.stays.of(outcome) == @count(outcome, @newer.grid.last_point)
  })
    and @is_largest(summary.largest_rise, true, @newer.grid.last_point, 0)
    and @is_largest(summary.largest_cut, false, @newer.grid.last_point, 0)
}

// Says that this is the largest rise, or cut, of the stays that come before this entry and exit.
spec fn Tariffs.is_largest(self, found: Move?, is_rise: Bool, entry: Int, exit: Int) -> Bool {
  (if found is some(move) {
    @older.issued(Ticket { stay: move.stay, fee: move.older })
      and @newer.issued(Ticket { stay: move.stay, fee: move.newer })
      and move.size == @size_of(move.stay, is_rise)
  })
    and every stay: Stay {
      if comes_before(stay.entry, stay.exit, entry, exit) {
        @size_of(stay, is_rise) <= (found?.size else 0)
      }
    }
}

// Returns how much a stay's fee rose, or fell. That's 0 unless it was quoted in both.
pub spec fn Tariffs.size_of(self, stay: Stay, is_rise: Bool) -> Int {
  if not @newer.grid.has(stay) { return 0 }
  :fee(was) = @older.price(stay) else return 0
  :fee(now) = @newer.price(stay) else return 0
  if is_rise { now - was } else { was - now }
}

pub spec fn Tariffs.has_too_large_a_move(self) -> Bool {
  any stay: Stay {
    max(@size_of(stay, true), @size_of(stay, false)) > Int.max_value()
  }
}

// Returns none unless the stay was quoted in both, at different fees.
fn Tariffs.move(self, stay: Stay) -> Move? fails Problem {
  require @newer.grid.has(stay)

  :fee(older) = @older.price(stay) else return none
  :fee(newer) = @newer.price(stay) else return none
  size = max(older, newer).checked_sub(min(older, newer)) else fail :change_too_large
  if size > 0 { Move { stay, older, newer, size } } else { none }
}

// Ties go to the shorter stay, and then to the one that was found first.
fn larger(found: Move?, next: Move) -> Move {
  if found is some(best) and (-best.size, best.stay.length()) <= (-next.size, next.stay.length()) {
    best
  } else {
    next
  }
}
