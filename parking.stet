// Questions a garage's fee function, to rebuild its price table and find its oddities.
// Here times are Unix seconds, lengths are seconds and money is cents.

import ./grid { Grid, Stay }
import ./problems { Problem }
import ./quotes { Answer, Price, Quotes }

// The times that are probed are start, start + step and so on, up to end.
pub data Settings {
  start: Int,
  end: Int,
  step: Int,
  longest_stay: Int,  // Longer stays aren't probed.
}

pub type Report { quotes: Quotes }

// Calls `quote` once with the entry and exit time of each stay on the grid.
export fn probe(settings: Settings, quote: fn(Int, Int) -> Answer) -> Report fails Problem {
  probed = Grid(settings.start, settings.end, settings.step, settings.longest_stay)
  Report { quotes: Quotes.collect(probed, quote) }
}

// Returns none unless a stay with exactly these times was probed.
export fn Report.price(self, entry: Int, exit: Int) -> Price? {
  claim if result is not none {
    any stay: Stay { @quotes.grid.is_at(stay, entry, exit) }
  }

  claim every stay: Stay {
    if @quotes.grid.is_at(stay, entry, exit) { result == @quotes.price(stay) }
  }

  @quotes.price(try @quotes.grid.stay_at(entry, exit))
}
