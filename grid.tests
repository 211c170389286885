test "a grid ends at the last whole step" {
  grid = Grid(1000, 1250, 60, 150)
  expect grid.time_of(grid.last_point) == 1240
  expect grid.last_exit(0) == 2
  expect grid.last_exit(3) == 4
}

test "a grid with no stay on it is refused" {
  expect Grid(0, 600, each(0, -60), 600) fails :step_not_positive
  expect Grid(0, each(-600, 0, 59), 60, 600) fails :no_stays
  expect Grid(0, 600, 60, each(-60, 0, 59)) fails :no_stays
  expect Grid(Int.min_value(), Int.max_value(), 60, 600) fails :too_wide
}

test "only the exact times of a probed stay are on the grid" {
  grid = Grid(-60, 180, 60, 120)
  expect grid.stay_at(-60, 60) == Stay { entry: 0, exit: 2 }
  expect grid.stay_at(120, 180) == Stay { entry: 3, exit: 4 }

  between = [(-59, 60), (0, 61)]
  outside = [(-120, 0), (120, 240), (Int.min_value(), Int.max_value())]
  wrong_length = [(0, 0), (60, 0), (0, 180)]
  for (entry, exit) in between { expect grid.stay_at(entry, exit) is none }
  for (entry, exit) in outside { expect grid.stay_at(entry, exit) is none }
  for (entry, exit) in wrong_length { expect grid.stay_at(entry, exit) is none }
}
