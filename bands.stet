// Merges neighboring stays that have the same price into bands.

import ./grid { Grid, Stay, comes_before }

// What a table is made from. For a report, a stay's price is a fee or a gap. For a comparison, it's
// how that changed.
pub trait Priced {
  type Price: Plain + Equal
  stays(self) -> Grid
  price_of(self, stay: Stay) -> Self.Price
    require @stays().has(stay)
}

// Both ends are included.
pub data Range { first: Int, last: Int }

// The price of each stay whose entry, exit and length are all in these ranges. An hourly rate is
// bounded by lengths and an evening rate by times, so either can be one band for many entries.
pub data Band<P: Plain + Equal> { entries: Range, exits: Range, lengths: Range, price: P }

pub spec fn Band.covers(self, stay: Stay) -> Bool {
  @entries.first <= stay.entry <= @entries.last
    and @exits.first <= stay.exit <= @exits.last
    and @lengths.first <= stay.exit - stay.entry <= @lengths.last
}

pub spec fn Band.first_stay(self) -> Stay { Stay { entry: @entries.first, exit: @exits.first } }

pub spec fn Band.is_within(self, grid: Grid) -> Bool {
  0 <= @entries.first <= @entries.last <= grid.last_point
    and 0 <= @exits.first <= @exits.last <= grid.last_point
    and 0 <= @lengths.first <= @lengths.last <= grid.last_point
}

// Some stays in a row, which have the same entry and the same price.
data Run<P: Plain + Equal> { entry: Int, exits: Range, price: P }
  where 0 <= entry < exits.first <= exits.last

spec fn Run.covers(self, stay: Stay) -> Bool {
  stay.entry == @entry and @exits.first <= stay.exit <= @exits.last
}

// Says that each probed stay is in exactly one band, which has its price, and no other is in any.
pub spec fn is_table_of<T: Priced>(bands: [Band<T.Price>], priced: T) -> Bool {
  is_accurate(bands, priced) and every stay: Stay {
    band_count(bands, stay) == if priced.stays().has(stay) { 1 } else { 0 }
  }
}

// Says that each band lies on the grid, covers its first stay, and only covers probed stays that
// have its price.
spec fn is_accurate<T: Priced>(bands: [Band<T.Price>], priced: T) -> Bool {
  every band in bands {
    band.is_within(priced.stays()) and band.covers(band.first_stay()) and every stay: Stay {
      if band.covers(stay) {
        priced.stays().has(stay) and priced.price_of(stay) == band.price
      }
    }
  }
}

spec fn band_count<P: Plain + Equal>(bands: [Band<P>], stay: Stay) -> Int {
  bands.count(band => band.covers(stay))
}

// Returns the bands in order of their first entry, and then of their first exit.
pub fn price_table<T: Priced>(priced: T) -> List<Band<T.Price>> {
  claim is_table_of(result, priced)
  claim never panics

  // These have the band of each run in the previous row and in this one, by the run's first exit.
  var above = Map<Int, Size>(), here = Map<Int, Size>()
  var bands = List<Band<T.Price>>()
  for entry in 0..priced.stays().last_point {
    invariant is_accurate(bands, priced)
    invariant every _, index in above { index < bands.size }
    invariant every _, index in here { index < bands.size }

    var done = entry
    while done < priced.stays().last_exit(entry) {
      decreases priced.stays().last_exit(entry) - done

      // The bands stay accurate, and cover each stay so far just once.
      invariant is_accurate(bands, priced)
      invariant every stay: Stay {
        is_done = comes_before(stay.entry, stay.exit, entry, done + 1)
        band_count(bands, stay) == if priced.stays().has(stay) and is_done { 1 } else { 0 }
      }

      run = longest_run(priced, Stay { entry, exit: done + 1 })
      here[run.exits.first] = place(edit bands, priced, run, above)
      done = run.exits.last
    }

    above = replace(edit here, Map())
  }

  bands
}

fn longest_run<T: Priced>(priced: T, first: Stay) -> Run<T.Price> {
  require priced.stays().has(first)
  claim result.entry == first.entry and result.exits.first == first.exit
  claim result.exits.last <= priced.stays().last_exit(first.entry)
  claim is_accurate_run(result, priced)

  price = priced.price_of(first)
  var last = first.exit
  while last < priced.stays().last_exit(first.entry)
      and priced.price_of(Stay { entry: first.entry, exit: last + 1 }) == price {
    decreases priced.stays().last_exit(first.entry) - last

    last += 1
  }

  Run { entry: first.entry, exits: Range { first: first.exit, last }, price }
}

spec fn is_accurate_run<T: Priced>(run: Run<T.Price>, priced: T) -> Bool {
  every stay: Stay {
    if run.covers(stay) {
      priced.stays().has(stay) and priced.price_of(stay) == run.price
    }
  }
}

// Adds the run to a band of the previous row if it can, or else as a new band, and returns that
// band's index.
fn place<T: Priced>(
  edit bands: List<Band<T.Price>>,
  priced: T,
  run: Run<T.Price>,
  above: Map<Int, Size>,
) -> Size {
  proved require is_accurate(bands, priced) and is_accurate_run(run, priced)
  proved require run.exits.last <= priced.stays().last_point
  proved require every _, index in above { index < bands.size }
  claim is_accurate(bands, priced)
  claim result < bands.size and bands.size >= (old bands).size
  claim never panics
  claim every stay: Stay {
    band_count(bands, stay) == band_count(old bands, stay) + if run.covers(stay) { 1 } else { 0 }
  }

  // From one entry to the next, a band's first exit either moves along with it or stays put.
  for first_exit in [run.exits.first - 1, run.exits.first] {
    index = above.get(first_exit) else continue
    if bands[index].extended_by(run) is some(extended) {
      bands[index] = extended
      return index
    }
  }

  bands.push(run.band())
  bands.size - 1
}

fn Run.band(self) -> Band<P> {
  claim result.price == @price and every stay: Stay { result.covers(stay) == @covers(stay) }
  claim result.covers(result.first_stay())

  Band {
    entries: Range { first: @entry, last: @entry },
    exits: @exits,
    lengths: Range { first: @exits.first - @entry, last: @exits.last - @entry },
    price: @price,
  }
}

// Returns the band that has this one's stays and the run's, if it would have no others.
fn Band.extended_by(self, run: Run<P>) -> Band<P>? {
  claim if result is some(band) { band.price == @price == run.price }
  claim if @covers(@first_stay()) and result is some(band) { band.covers(band.first_stay()) }
  claim every stay: Stay {
    if result is some(band) {
      band.covers(stay) == (@covers(stay) or run.covers(stay))
        and not (@covers(stay) and run.covers(stay))
    }
  }

  if @price != run.price or @entries.last != run.entry - 1 { return none }
  added = run.band()
  band = Band {
    entries: @entries.spanning(added.entries),
    exits: @exits.spanning(added.exits),
    lengths: @lengths.spanning(added.lengths),
    price: @price,
  }

  // Wider ranges could take in other stays. If they did, it would show in one of these rows.
  is_exact = band.exits_for(@entries.first) == @exits_for(@entries.first)
    and band.exits_for(@entries.last) == @exits_for(@entries.last)
    and band.exits_for(run.entry) == run.exits
  if is_exact { band } else { none }
}

fn Band.exits_for(self, entry: Int) -> Range {
  Range {
    first: max(@exits.first, entry + @lengths.first),
    last: min(@exits.last, entry + @lengths.last),
  }
}

fn Range.spanning(self, other: Range) -> Range {
  Range { first: min(@first, other.first), last: max(@last, other.last) }
}

pub fn Range.map(self, convert: fn(Int) -> Int) -> Range {
  Range { first: convert(@first), last: convert(@last) }
}
