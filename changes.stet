// Compares the prices of two probes, stay by stay.

import ./bands { Band, Priced, price_table }
import ./grid { Grid, Stay }
import ./problems { Problem }
import ./quotes { Price, Quotes }
import ./stops { check_now_and_then }

// The old and the new quotes for the same stays.
pub data Tariffs { older: read Quotes, newer: read Quotes } where older.grid == newer.grid

pub data Change { older: Price, newer: Price }

// The stays that didn't change all have one price here, which is none.
pub Tariffs is Priced {
  fn stays(self) -> Grid { @newer.grid }

  fn price_of(self, stay: Stay) -> Change? {
    change = Change { older: @older.price(stay), newer: @newer.price(stay) }
    if change.older != change.newer { change } else { none }
  }
}

// Returns the bands of the stays whose price changed, merged and ordered as a price table's are.
pub fn Tariffs.change_table(self) -> List<Band<Change>> {
  price_table(self).filter_map(band => Band {
    entries: band.entries,
    exits: band.exits,
    lengths: band.lengths,
    price: try band.price,
  })
}

pub data StayCounts {
  dearer: Int = 0,
  cheaper: Int = 0,
  same: Int = 0,
  newly_failed: Int = 0,
  newly_quoted: Int = 0,
  failed_in_both: Int = 0,
}

fn StayCounts.add(edit self, older: Price, newer: Price) {
  match (older, newer) {
    (:fee(was), :fee(now)) if now > was => @dearer += 1
    (:fee(was), :fee(now)) if now < was => @cheaper += 1
    (:fee(_), :fee(_)) => @same += 1
    (:fee(_), :gap) => @newly_failed += 1
    (:gap, :fee(_)) => @newly_quoted += 1
    (:gap, :gap) => @failed_in_both += 1
  }
}

// A rise or a cut. Its size is positive either way.
pub data Move { stay: Stay, older: Int, newer: Int, size: Int }
  where size > 0 and 0 <= stay.entry < stay.exit

pub data PriceSummary {
  stays: StayCounts = StayCounts {},
  largest_rise: Move? = none,
  largest_cut: Move? = none,
}

pub fn Tariffs.summarize(self, should_stop: fn() -> Bool) -> PriceSummary fails Problem {
  var summary = PriceSummary {}
  for entry in 0..@newer.grid.last_point {
    for exit in entry + 1..@newer.grid.last_exit(entry) + 1 {
      check_now_and_then(exit - entry - 1, should_stop)
      stay = Stay { entry, exit }
      summary.stays.add(@older.price(stay), @newer.price(stay))
      move = @move(stay) else continue
      if move.newer > move.older {
        summary.largest_rise = larger(summary.largest_rise, move)
      } else {
        summary.largest_cut = larger(summary.largest_cut, move)
      }
    }
  }

  summary
}

// Returns none unless the stay was quoted in both, at different fees.
fn Tariffs.move(self, stay: Stay) -> Move? fails Problem {
  require @newer.grid.has(stay)

  :fee(older) = @older.price(stay) else return none
  :fee(newer) = @newer.price(stay) else return none
  size = max(older, newer).checked_sub(min(older, newer)) else fail :change_too_large
  if size > 0 { Move { stay, older, newer, size } } else { none }
}

// Ties go to the shorter stay, and then to the one that was found first.
fn larger(found: Move?, next: Move) -> Move {
  if found is some(best) and (-best.size, best.stay.length()) <= (-next.size, next.stay.length()) {
    best
  } else {
    next
  }
}
