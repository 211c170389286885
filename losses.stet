// Says whether a quote that one report lacks bears on an oddity. A stay is *lost* if it's a gap in
// that report, but was quoted in the other. An answer takes the same time however many are lost.

must only panic explicitly

import ./grid { Stay }
import ./oddities { Kind }
import ./problems { Problem }
import ./quotes { Quotes }
import ./stops { check_for_stop, check_now_and_then }

pub type Losses {
  pub readonly quotes: read Quotes,
  pub readonly other: read Quotes,
  pub readonly shortest_leg: Int,

  // For each entry, the last exit of a lost stay with that entry.
  last_exits: List<Int?>,

  // For each entry, the first exit of a lost stay that could be a leg, and begins then or later.
  first_leg_exits: List<Int?>,
}
  claim @quotes.grid == @other.grid
  claim @last_exits.size == @first_leg_exits.size == @quotes.grid.last_point
  claim every entry, exit in @last_exits { is_last_exit(@quotes, @other, entry, exit) }
  claim every entry, exit in @first_leg_exits {
    is_first_leg_exit(@quotes, @other, @shortest_leg, entry, exit)
  }

pub fn Losses.new(
  quotes: Quotes,
  other: Quotes,
  shortest_leg: Int,
  should_stop: fn() -> Bool,
) -> Losses fails Problem {
  require quotes.grid == other.grid
  claim if succeeds {
    result.quotes == quotes and result.other == other and result.shortest_leg == shortest_leg
  }

  claim fails == (check_for_stop failed _)
  claim if fails { fails :stopped }

  var last_exits = List<Int?>.filled(quotes.grid.last_point, none)
  var first_leg_exits = List<Int?>.filled(quotes.grid.last_point, none)
  var first_leg_exit: Int? = none
  for entry in reverse 0..quotes.grid.last_point {
    // A leg that begins later counts for this entry too, which is why the loop runs backward.
    invariant is_first_leg_exit(quotes, other, shortest_leg, entry, first_leg_exit)
    invariant every done in entry..quotes.grid.last_point {
      is_last_exit(quotes, other, done, last_exits[done])
        and is_first_leg_exit(quotes, other, shortest_leg, done, first_leg_exits[done])
    }

    var last_exit: Int? = none
    for exit in entry + 1..quotes.grid.last_exit(entry) + 1 {
      invariant if last_exit is some(last) { was_lost(quotes, other, Stay { entry, exit: last }) }
      invariant every lost: Stay {
        if was_lost(quotes, other, lost) and lost.entry == entry and lost.exit < exit {
          last_exit is some(last) and lost.exit <= last
        }
      }

      invariant if first_leg_exit is some(first) {
        any lost: Stay {
          is_lost_leg(quotes, other, shortest_leg, entry, lost) and lost.exit == first
        }
      }

      invariant every lost: Stay {
        if is_lost_leg(quotes, other, shortest_leg, entry, lost)
            and (lost.entry > entry or lost.exit < exit) {
          first_leg_exit is some(first) and first <= lost.exit
        }
      }

      check_now_and_then(exit - entry - 1, should_stop)
      if not is_lost(quotes, other, Stay { entry, exit }) { continue }
      last_exit = exit
      if exit - entry >= shortest_leg { first_leg_exit = min(exit, first_leg_exit else exit) }
    }

    last_exits[entry] = last_exit
    first_leg_exits[entry] = first_leg_exit
  }

  Losses { quotes, other, shortest_leg, last_exits, first_leg_exits }
}

fn is_lost(quotes: Quotes, other: Quotes, stay: Stay) -> Bool {
  require quotes.grid.has(stay) and other.grid.has(stay)

  quotes.price(stay) is :gap and other.price(stay) is :fee(_)
}

pub fn Losses.bear_on(self, kind: Kind, stay: Stay) -> Bool {
  require @quotes.grid.has(stay)
  claim result == lacks_a_quote(@quotes, @other, @shortest_leg, kind, stay)

  is_lost(@quotes, @other, stay) or match kind {
    :leave_later => @last_exits[stay.entry] is some(exit) and exit > stay.exit
    :reenter => @first_leg_exits[stay.entry] is some(exit) and exit <= stay.exit
  }
}

// Says that a stay that bears on this oddity is a gap in `quotes`, but was quoted in `other`.
pub spec fn lacks_a_quote(
  quotes: Quotes,
  other: Quotes,
  shortest_leg: Int,
  kind: Kind,
  stay: Stay,
) -> Bool {
  any lost: Stay {
    was_lost(quotes, other, lost) and bears_on(lost, kind, stay, shortest_leg)
  }
}

pub spec fn bears_on(other: Stay, kind: Kind, stay: Stay, shortest_leg: Int) -> Bool {
  other == stay or match kind {
    :leave_later => other.entry == stay.entry and other.exit > stay.exit
    :reenter => stay.entry <= other.entry
      and other.exit <= stay.exit
      and other.exit - other.entry >= shortest_leg
  }
}

// It checks `is_lost`, so keep them apart.
pub spec fn was_lost(quotes: Quotes, other: Quotes, stay: Stay) -> Bool {
  quotes.grid.has(stay)
    and other.grid.has(stay)
    and quotes.price(stay) == :gap
    and other.price(stay) != :gap
}

spec fn is_last_exit(quotes: Quotes, other: Quotes, entry: Int, exit: Int?) -> Bool {
  (if exit is some(last) { was_lost(quotes, other, Stay { entry, exit: last }) })
    and every lost: Stay {
      if was_lost(quotes, other, lost) and lost.entry == entry {
        exit is some(last) and lost.exit <= last
      }
    }
}

spec fn is_first_leg_exit(
  quotes: Quotes,
  other: Quotes,
  shortest_leg: Int,
  entry: Int,
  exit: Int?,
) -> Bool {
  (if exit is some(first) {
    any lost: Stay {
      is_lost_leg(quotes, other, shortest_leg, entry, lost) and lost.exit == first
    }
  })
    and every lost: Stay {
      if is_lost_leg(quotes, other, shortest_leg, entry, lost) {
        exit is some(first) and first <= lost.exit
      }
    }
}

// Says that a lost stay could be a leg, and begins at this entry or later.
spec fn is_lost_leg(
  quotes: Quotes,
  other: Quotes,
  shortest_leg: Int,
  entry: Int,
  stay: Stay,
) -> Bool {
  was_lost(quotes, other, stay) and stay.entry >= entry and stay.exit - stay.entry >= shortest_leg
}
