// Says whether a quote that one report lacks bears on an oddity. A stay is *lost* if it's a gap in
// that report, but was quoted in the other. An answer takes the same time however many are lost.

import ./grid { Stay }
import ./oddities { Kind }
import ./problems { Problem }
import ./quotes { Quotes }
import ./stops { check_now_and_then }

pub type Losses {
  quotes: read Quotes,
  other: read Quotes,

  // For each entry, the last exit of a lost stay with that entry.
  last_exits: List<Int?>,

  // For each entry, the first exit of a lost stay that could be a leg, and begins then or later.
  first_leg_exits: List<Int?>,
}

pub fn Losses.new(
  quotes: Quotes,
  other: Quotes,
  shortest_leg: Int,
  should_stop: fn() -> Bool,
) -> Losses fails Problem {
  require quotes.grid == other.grid

  var last_exits = List<Int?>.filled(quotes.grid.last_point, none)
  var first_leg_exits = List<Int?>.filled(quotes.grid.last_point, none)
  var first_leg_exit: Int? = none
  for entry in reverse 0..quotes.grid.last_point {
    for exit in entry + 1..quotes.grid.last_exit(entry) + 1 {
      check_now_and_then(exit - entry - 1, should_stop)
      if not is_lost(quotes, other, Stay { entry, exit }) { continue }
      last_exits[entry] = exit
      if exit - entry >= shortest_leg { first_leg_exit = min(exit, first_leg_exit else exit) }
    }

    first_leg_exits[entry] = first_leg_exit
  }

  Losses { quotes, other, last_exits, first_leg_exits }
}

fn is_lost(quotes: Quotes, other: Quotes, stay: Stay) -> Bool {
  require quotes.grid.has(stay) and other.grid.has(stay)

  quotes.price(stay) is :gap and other.price(stay) is :fee(_)
}

pub fn Losses.bear_on(self, kind: Kind, stay: Stay) -> Bool {
  require @quotes.grid.has(stay)

  is_lost(@quotes, @other, stay) or match kind {
    :leave_later => @last_exits[stay.entry] is some(exit) and exit > stay.exit
    :reenter => @first_leg_exits[stay.entry] is some(exit) and exit <= stay.exit
  }
}
