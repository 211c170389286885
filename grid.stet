// The times that are probed. Inside the library a time is a *point*, which counts the steps from
// the grid's start. Only callers see seconds.

import ./problems { Problem }

// A stay from one point to a later one.
pub data Stay { entry: Int, exit: Int }

pub fn Stay.length(self) -> Int { @exit - @entry }

// The order in which billing is asked about stays, and in which the searches visit them: by entry,
// and then by exit. It's the same in points and in seconds.
pub spec fn comes_before(entry: Int, exit: Int, other_entry: Int, other_exit: Int) -> Bool {
  entry < other_entry or entry == other_entry and exit < other_exit
}

pub type Grid {
  pub readonly start: Int,
  pub readonly step: Int,
  pub readonly last_point: Int,
  pub readonly longest_stay: Int,  // in steps
}
  claim @step >= 1 and 1 <= @longest_stay <= @last_point
  claim @last_point * @step <= Int.max_value() and @start + @last_point * @step <= Int.max_value()

// Returns the grid of the times start, start + step and so on that aren't after `end`. All four
// arguments are in seconds.
pub fn Grid.new(start: Int, end: Int, step: Int, longest_stay: Int) -> Grid fails Problem {
  claim succeeds == (1 <= step <= longest_stay and step <= end - start <= Int.max_value())
  claim if succeeds { result.start == start and result.step == step }
  claim if succeeds { result.last_point == (end - start) / step }
  claim if succeeds { result.longest_stay == min(longest_stay, end - start) / step }
  claim never fails :too_many_stays(_)

  if step < 1 { fail :step_not_positive }
  if end <= start { fail :no_stays }
  width = end.checked_sub(start) else fail :too_wide
  longest = min(longest_stay, width)
  if longest < step { fail :no_stays }
  Grid { start, step, last_point: width / step, longest_stay: longest / step }
}

// Says whether the stay is one of those that are probed.
pub fn Grid.has(self, stay: Stay) -> Bool {
  0 <= stay.entry < stay.exit <= @last_point and stay.exit - stay.entry <= @longest_stay
}

// Returns the last exit that's probed for this entry.
pub fn Grid.last_exit(self, entry: Int) -> Int {
  require 0 <= entry <= @last_point

  entry + min(@longest_stay, @last_point - entry)
}

pub fn Grid.stay_count(self) -> i128 {
  claim result == @stays_before(@last_point)

  // Each entry has `longest` exits, but the grid's end cuts 1, 2 and so on from the last ones.
  longest = i128(@longest_stay)
  proof stays_before_in_closed_form(self, @last_point)
  longest * @last_point - longest * (longest - 1) / 2
}

// Counts the stays whose entry is before this point.
pub spec fn Grid.stays_before(self, point: Int) -> Int {
  if point <= 0 {
    0
  } else {
    @stays_before(point - 1) + min(@longest_stay, @last_point - (point - 1))
  }
}

proof fn stays_before_in_closed_form(grid: Grid, point: Int) {
  require 0 <= point <= grid.last_point

  spec cut = max(0, point - 1 + grid.longest_stay - grid.last_point)
  claim 2 * grid.stays_before(point) == 2 * grid.longest_stay * point - cut * (cut + 1)

  if point > 0 { stays_before_in_closed_form(grid, point - 1) }
}

pub proof fn stays_before_are_some_of_all(grid: Grid, point: Int) {
  require 0 <= point <= grid.last_point
  claim grid.stays_before(point) <= grid.stays_before(grid.last_point)
  decreases grid.last_point - point

  if point < grid.last_point { stays_before_are_some_of_all(grid, point + 1) }
}

pub fn Grid.time_of(self, point: Int) -> Int {
  require 0 <= point <= @last_point

  @start + point * @step
}

// Returns none for a time that's between two points, or outside the grid.
fn Grid.point_at(self, time: Int) -> Int? {
  claim if result is some(point) { 0 <= point <= @last_point and @time_of(point) == time }
  claim every point in 0..=@last_point {
    if @time_of(point) == time { result == point }
  }

  if time < @start or time > @time_of(@last_point) { return none }
  elapsed = time - @start
  if elapsed % @step == 0 { elapsed / @step } else { none }
}

// Returns the probed stay that has exactly these times, if there is one.
pub fn Grid.stay_at(self, entry_time: Int, exit_time: Int) -> Stay? {
  claim if result is some(stay) { @is_at(stay, entry_time, exit_time) }
  claim every stay: Stay {
    if @is_at(stay, entry_time, exit_time) { result == stay }
  }

  stay = Stay { entry: try @point_at(entry_time), exit: try @point_at(exit_time) }
  if @has(stay) { stay } else { none }
}

pub spec fn Grid.is_at(self, stay: Stay, entry_time: Int, exit_time: Int) -> Bool {
  @has(stay)
    and @start + stay.entry * @step == entry_time
    and @start + stay.exit * @step == exit_time
}
