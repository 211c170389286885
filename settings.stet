// What a caller chooses for a probe, and which stays that asks for. Times and lengths are in
// seconds.

export const default_most_stays = 10_000_000

// The times that are probed are start, start + step and so on, up to end.
pub data Settings {
  start: Int,
  end: Int,
  step: Int,
  longest_stay: Int,                     // Longer stays aren't probed.
  shortest_leg: Int = 0,                 // A stay isn't split into legs that are shorter.
  most_stays: Int = default_most_stays,  // A grid with more stays is refused.
  retries: Int = 0,                      // A failed quote is tried up to this many more times.
}

// Says that these settings ask for a stay to be probed. It checks Grid, so it mustn't use it.
pub spec fn Settings.includes(self, entry: Int, exit: Int) -> Bool {
  @step >= 1
    and @start <= entry < exit <= @end
    and exit - entry <= @longest_stay
    and (entry - @start) % @step == 0
    and (exit - @start) % @step == 0
}

// Counts the stays that are included, by trying each pair of the grid's times.
pub spec fn Settings.stay_count(self) -> Int {
  opaque  // Looking inside makes the proof of `probe` slow, and `totals_agree` has what it needs.

  if @step < 1 { return 0 }
  points = (@end - @start) / @step + 1
  range_list(0, points).sum(entry => @exit_count(entry, points))
}

pub spec fn Settings.exit_count(self, entry: Int, points: Int) -> Int {
  range_list(0, points).count(exit => @includes(@start + entry * @step, @start + exit * @step))
}

pub spec fn Settings.is_valid(self) -> Bool {
  1 <= @step <= @longest_stay
    and @step <= @end - @start <= Int.max_value()
    and @shortest_leg >= 0
    and @retries >= 0
    and @stay_count() <= @most_stays
}
