// Looks up a report's savings by kind and stay, whatever their groups.

import ./grid { Grid, Stay }
import ./groups { Finding }
import ./oddities { Kind }
import ./problems { Problem }
import ./stops { check_for_stop, check_now_and_then }

// by_length[length - 1][entry] has a saving for each kind. A grid has far fewer lengths than
// entries if it's long, so this makes few lists to allocate and free.
pub type Savings { pub readonly grid: Grid, by_length: List<List<[Int; 2]>> }

pub fn Savings.new(grid: Grid, groups: [List<Finding>], should_stop: fn() -> Bool) -> Savings
    fails Problem {
  var by_length = List<List<[Int; 2]>>()
  for shorter in 0..grid.longest_stay {
    check_for_stop(should_stop)
    by_length.push(List.filled(grid.last_point - shorter, [0, 0]))
  }

  for group in groups {
    for at, found in group {
      check_now_and_then(at, should_stop)
      by_length[found.stay.length() - 1][found.stay.entry][Int(found.cause.kind)] = found.saving
    }
  }

  Savings { grid, by_length }
}

// Returns 0 if the stay has no oddity of this kind.
pub fn Savings.of(self, kind: Kind, stay: Stay) -> Int {
  require @grid.has(stay)

  @by_length[stay.length() - 1][stay.entry][Int(kind)]
}
