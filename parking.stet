// Questions a garage's fee function, to rebuild its price table and find its oddities.
// Here times are Unix seconds, lengths are seconds and money is cents.

import ./bands { Band, price_table }
import ./grid { Grid, Stay }
import ./problems { Problem }
import ./quotes { Answer, Price, Quotes }

// The times that are probed are start, start + step and so on, up to end.
pub data Settings {
  start: Int,
  end: Int,
  step: Int,
  longest_stay: Int,  // Longer stays aren't probed.
}

pub type Report { quotes: Quotes }

// Calls `quote` once with the entry and exit time of each stay on the grid.
export fn probe(settings: Settings, quote: fn(Int, Int) -> Answer) -> Report fails Problem {
  probed = Grid(settings.start, settings.end, settings.step, settings.longest_stay)
  Report { quotes: Quotes.collect(probed, quote) }
}

// Returns none unless a stay with exactly these times was probed.
export fn Report.price(self, entry: Int, exit: Int) -> Price? {
  claim if result is not none {
    any stay: Stay { @quotes.grid.is_at(stay, entry, exit) }
  }

  claim every stay: Stay {
    if @quotes.grid.is_at(stay, entry, exit) { result == @quotes.price(stay) }
  }

  @quotes.price(try @quotes.grid.stay_at(entry, exit))
}

// Returns the price table. Its ranges are in seconds, and hold only for times on the grid.
export fn Report.bands(self) -> List<Band> {
  claim every stay: Stay {
    if @quotes.grid.has(stay) {
      result.count(band => holds(band, @quotes.grid, stay)) == 1 and every band in result {
        if holds(band, @quotes.grid, stay) { band.price == @quotes.price(stay) }
      }
    }
  }

  price_table(@quotes).map(band => in_seconds(band, @quotes.grid))
}

// Says whether a band that's in seconds covers a stay that's in points.
spec fn holds(band: Band, probed: Grid, stay: Stay) -> Bool {
  entry = probed.start + stay.entry * probed.step
  exit = probed.start + stay.exit * probed.step
  band.entries.first <= entry <= band.entries.last
    and band.exits.first <= exit <= band.exits.last
    and band.lengths.first <= exit - entry <= band.lengths.last
}

fn in_seconds(band: Band, probed: Grid) -> Band {
  claim result.price == band.price
  claim every stay: Stay { holds(result, probed, stay) == band.covers(stay) }

  Band {
    entries: band.entries.map(point => probed.time_of(point)),
    exits: band.exits.map(point => probed.time_of(point)),
    lengths: band.lengths.map(steps => steps * probed.step),
    price: band.price,
  }
}
