// Made-up garages for the tests, which are small enough to list every split. Their methods take
// points, and not times.

import ./grid { Grid, Stay }
import ./parking { Answer, Retries, Survey }
import ./quotes { Quotes }

// Prices come from a few values, so that equal prices and ties are common.
pub type Cell = Int where -2 <= it <= 9

pub type LegLength = Int where 1 <= it <= 3

pub data Garage {
  start: i32,
  step: Int,
  last_point: Int,
  longest_stay: Int,  // in steps
  seed: u16,
  cells: List<Cell>,
} where 1 <= step <= 3600 and 1 <= last_point <= 7 and 1 <= longest_stay <= 7

pub fn Garage.quote(self, entry: Int, exit: Int) -> Answer {
  if @cells.is_empty() { return :fee(exit - entry) }
  cell = @cells[(entry * (@seed % 9) + exit * (@seed / 9 % 9)) % @cells.size]
  if cell == -2 { :failed } else { :fee(cell) }
}

pub fn Garage.stays(self) -> List<Stay> {
  var stays = List<Stay>()
  for entry in 0..@last_point {
    for exit in entry + 1..=min(@last_point, entry + @longest_stay) {
      stays.push(Stay { entry, exit })
    }
  }

  stays
}

pub fn collect(grid: Grid, quote: fn(Int, Int) -> Answer, retries: Retries = Retries {}) -> Quotes {
  var survey = Survey(grid, 1, retries)
  survey.ask_billing(quote)
  survey.into_quotes()
}

pub fn Garage.quotes(self) -> Quotes {
  start = Int(@start)
  grid = Grid(start, start + @last_point * @step, @step, @longest_stay * @step)
  collect(grid, (entry, exit) => @quote((entry - start) / @step, (exit - start) / @step))
}

// This grid starts at 0 and has a step of 1, so that times and points are the same.
pub fn quotes_until(last_point: Int, quote: fn(Int, Int) -> Answer) -> Quotes {
  collect(Grid(0, last_point, 1, last_point), quote)
}

// Lists every way to cover a stay by quoted legs, each as the fees of its legs.
pub fn Garage.all_splits(self, entry: Int, exit: Int, shortest_leg: Int) -> List<List<Int>> {
  var splits = List<List<Int>>()
  if @quote(entry, exit) is :fee(fee) { splits.push([fee]) }
  for middle in entry + shortest_leg..=exit - shortest_leg {
    :fee(fee) = @quote(entry, middle) else continue
    for rest in @all_splits(middle, exit, shortest_leg) { splits.push([fee] + rest) }
  }

  splits
}

// Returns the fee of each quoted stay that has the same entry and a later exit.
pub fn Garage.later_fees(self, stay: Stay) -> List<Int> {
  @stays()
    .filter(other => other.entry == stay.entry and other.exit > stay.exit)
    .filter_map(other => {
      if @quote(other.entry, other.exit) is :fee(fee) { fee } else { none }
    })
}
