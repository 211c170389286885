// Converts a band from points to seconds, for a report's table and for a table of changes.

import ./bands { Band, Range }
import ./grid { Grid, Stay }

pub fn in_seconds<P: Plain + Equal>(band: Band<P>, probed: Grid) -> Band<P> {
  claim result.price == band.price
  claim if band.is_within(probed) { is_on_points(result, probed) }
  claim result.entries.first == probed.start + band.entries.first * probed.step
  claim result.exits.first == probed.start + band.exits.first * probed.step
  claim every stay: Stay { holds(result, probed, stay) == band.covers(stay) }

  Band {
    entries: band.entries.map(point => probed.time_of(point)),
    exits: band.exits.map(point => probed.time_of(point)),
    lengths: band.lengths.map(steps => steps * probed.step),
    price: band.price,
  }
}

// Says whether a band that's in seconds covers a stay that's in points.
pub spec fn holds<P: Plain + Equal>(band: Band<P>, probed: Grid, stay: Stay) -> Bool {
  entry = probed.start + stay.entry * probed.step
  exit = probed.start + stay.exit * probed.step
  band.entries.first <= entry <= band.entries.last
    and band.exits.first <= exit <= band.exits.last
    and band.lengths.first <= exit - entry <= band.lengths.last
}

// Says that a band that's in seconds begins and ends on the grid's points, and on whole steps.
pub spec fn is_on_points<P: Plain + Equal>(band: Band<P>, probed: Grid) -> Bool {
  is_in_steps(band.entries, probed.start, probed)
    and is_in_steps(band.exits, probed.start, probed)
    and is_in_steps(band.lengths, 0, probed)
}

spec fn is_in_steps(range: Range, origin: Int, probed: Grid) -> Bool {
  origin <= range.first <= range.last <= origin + probed.last_point * probed.step
    and (range.first - origin) % probed.step == 0
    and (range.last - origin) % probed.step == 0
}
