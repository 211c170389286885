// Finds the cheapest way to split each stay into legs, by leaving and reentering between them.

import ./grid { Stay }
import ./problems { Problem }
import ./quotes { Quotes, Ticket, total_fee }
import ./stops { check_for_stop, check_now_and_then }

// The cheapest way to cover some stay. It begins with a leg of `first_leg` steps, and goes on by
// the cheapest way to cover the rest. The total is wide enough for any sum of fees.
data Way { total: i128, leg_count: Int, first_leg: Int }

pub type Splits {
  pub readonly quotes: Quotes,
  pub readonly shortest_leg: Int,  // in steps

  // by_exit[exit][length] is for the stay of that exit and length. It's none if gaps bar every way.
  by_exit: List<List<Way?>>,
}
  claim @shortest_leg >= 1 and @by_exit.size == @quotes.grid.last_point + 1
  claim every exit, ways in @by_exit { is_solved(@quotes, @shortest_leg, exit, ways) }

pub fn Splits.new(take quotes: Quotes, shortest_leg: Int, should_stop: fn() -> Bool) -> Splits
    fails Problem {
  require shortest_leg >= 1
  claim fails == (check_for_stop failed _)
  claim if fails { fails :stopped }
  claim if succeeds {
    result.quotes == quotes and result.shortest_leg == shortest_leg
  }

  var by_exit = List<List<Way?>>()
  for exit in 0..=quotes.grid.last_point {
    by_exit.push(ways_to(quotes, shortest_leg, exit, should_stop))
  }

  Splits { quotes, shortest_leg, by_exit }
}

fn ways_to(quotes: Quotes, shortest_leg: Int, exit: Int, should_stop: fn() -> Bool) -> List<Way?>
    fails Problem {
  require shortest_leg >= 1 and 0 <= exit <= quotes.grid.last_point
  claim fails == (check_for_stop failed _)
  claim if fails { fails :stopped }
  claim if succeeds { is_solved(quotes, shortest_leg, exit, result) }

  var ways: List<Way?> = [Way { total: 0, leg_count: 0, first_leg: 0 }]
  for done in 0..min(exit, quotes.grid.longest_stay) {
    invariant every length in 1..ways.size {
      is_best(quotes, shortest_leg, Stay { entry: exit - length, exit }, ways, ways[length])
    }

    check_now_and_then(done, should_stop)
    ways.push(best_way(quotes, shortest_leg, Stay { entry: exit - done - 1, exit }, ways))
  }

  ways
}

// `ways` has the best way for each shorter stay with the same exit. Of two ways that cost the same,
// the one with fewer legs wins, so a stay is only split if that saves something.
fn best_way(quotes: Quotes, shortest_leg: Int, stay: Stay, ways: [Way?]) -> Way? {
  require shortest_leg >= 1 and quotes.grid.has(stay) and ways.size == stay.exit - stay.entry
  proved require every length, way in ways { is_bounded(way, length) }
  claim is_best(quotes, shortest_leg, stay, ways, result) and is_bounded(result, ways.size)
  claim never panics

  var best: Way? = none
  for first_leg in shortest_leg..ways.size + 1 {
    // Every split begins with some first leg, so the best over all of those is the best there is.
    invariant every tried in shortest_leg..first_leg {
      is_no_dearer(quotes, stay, ways, best, tried)
    }

    :fee(fee) = quotes.price(Stay { entry: stay.entry, exit: stay.entry + first_leg }) else continue
    rest = ways[ways.size - first_leg] else continue
    way = Way { total: rest.total + fee, leg_count: rest.leg_count + 1, first_leg }
    if best is some(other) and (other.total, other.leg_count) <= (way.total, way.leg_count) {
      continue
    }

    best = way
  }

  best
}

// Returns the legs of the cheapest way to cover the stay, which may be the stay itself. Returns
// none if every way has a gap in it.
pub fn Splits.cheapest(self, stay: Stay) -> List<Ticket>? {
  require @quotes.grid.has(stay)
  claim if result is some(legs) { @is_split(legs, stay) }
  claim every other: [Ticket] {
    if @is_split(other, stay) { result is some(legs) and total_fee(legs) <= total_fee(other) }
  }

  prove every other: [Ticket] {
    if @is_chain(other, stay) {
      @by_exit[stay.exit][stay.exit - stay.entry] is some(way) and way.total <= total_fee(other)
    }
  } by {
    no_chain_is_cheaper(self, other, stay)
  }

  if stay.exit - stay.entry < @shortest_leg { return [try @quotes.ticket(stay)] }
  ways = @by_exit[stay.exit]
  spec best = ways[stay.exit - stay.entry]
  var legs = List<Ticket>(), entry = stay.entry
  while entry < stay.exit {
    invariant stay.entry <= entry <= stay.exit
    invariant if legs.is_empty() {
      entry == stay.entry
    } else {
      @is_chain(legs, Stay { entry: stay.entry, exit: entry })
        and ways[stay.exit - entry] is some(rest)
        and best is some(whole)
        and whole.total == total_fee(legs) + rest.total
    }

    way = try ways[stay.exit - entry]
    leg = Stay { entry, exit: entry + way.first_leg }
    legs.push(@quotes.ticket(leg) else panic("a way has no gaps"))
    entry = leg.exit
  }

  legs
}

// Says that a driver could really cover the stay by these legs, at these fees.
pub spec fn Splits.is_split(self, legs: [Ticket], stay: Stay) -> Bool {
  @is_chain(legs, stay) or legs.size == 1 and legs[0].stay == stay and @quotes.issued(legs[0])
}

spec fn Splits.is_chain(self, legs: [Ticket], stay: Stay) -> Bool {
  legs.size >= 1
    and legs[0].stay.entry == stay.entry
    and legs[legs.size - 1].stay.exit == stay.exit
    and (every i in 1..legs.size { legs[i].stay.entry == legs[i - 1].stay.exit })
    and every leg in legs {
      @quotes.issued(leg) and leg.stay.exit - leg.stay.entry >= @shortest_leg
    }
}

// This is why a way's sums can't overflow.
spec fn is_bounded(best: Way?, length: Int) -> Bool {
  if best is some(way) {
    0 <= way.leg_count <= length
      and length * Int.min_value() <= way.total <= length * Int.max_value()
  }
}

spec fn is_solved(quotes: Quotes, shortest_leg: Int, exit: Int, ways: [Way?]) -> Bool {
  ways.size == min(exit, quotes.grid.longest_stay) + 1
    and ways[0] is some(empty)
    and empty.total == 0
    and every length in 1..ways.size {
      is_best(quotes, shortest_leg, Stay { entry: exit - length, exit }, ways, ways[length])
    }
}

spec fn is_best(quotes: Quotes, shortest_leg: Int, stay: Stay, ways: [Way?], best: Way?) -> Bool {
  (if best is some(way) { is_possible(quotes, shortest_leg, stay, ways, way) })
    and every first_leg in shortest_leg..=stay.exit - stay.entry {
      is_no_dearer(quotes, stay, ways, best, first_leg)
    }
}

spec fn is_possible(quotes: Quotes, shortest_leg: Int, stay: Stay, ways: [Way?], way: Way) -> Bool {
  shortest_leg <= way.first_leg <= stay.exit - stay.entry
    and cost_by(quotes, stay, ways, way.first_leg) is some(cost)
    and cost == way.total
}

spec fn is_no_dearer(quotes: Quotes, stay: Stay, ways: [Way?], best: Way?, first_leg: Int) -> Bool {
  if cost_by(quotes, stay, ways, first_leg) is some(cost) {
    best is some(way) and way.total <= cost
  }
}

// The least that the stay can cost if it begins with a leg of this length.
spec fn cost_by(quotes: Quotes, stay: Stay, ways: [Way?], first_leg: Int) -> Int? {
  if not quotes.grid.has(stay) or not 1 <= first_leg <= stay.exit - stay.entry { return none }
  :fee(fee) =
    quotes.price(Stay { entry: stay.entry, exit: stay.entry + first_leg }) else return none
  rest = try (try ways.get(stay.exit - stay.entry - first_leg))
  fee + rest.total
}

proof fn no_chain_is_cheaper(splits: Splits, legs: [Ticket], stay: Stay) {
  claim if splits.is_chain(legs, stay) { stay.exit - stay.entry >= splits.shortest_leg }
  claim if splits.is_chain(legs, stay) and splits.quotes.grid.has(stay) {
    splits.by_exit[stay.exit][stay.exit - stay.entry] is some(way) and way.total <= total_fee(legs)
  }

  if legs.size > 1 {
    no_chain_is_cheaper(splits, legs[1..], Stay { entry: legs[0].stay.exit, exit: stay.exit })
  }
}
