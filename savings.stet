// Looks up a report's savings by kind and stay, whatever their groups.

must only panic explicitly

import ./grid { Grid, Stay }
import ./groups { Finding, is_found, misses_none }
import ./oddities { Kind, find_oddity }
import ./problems { Problem }
import ./splits { Splits }
import ./stops { check_for_stop, check_now_and_then }

// by_length[length - 1][entry] has a saving for each kind. A grid has far fewer lengths than
// entries if it's long, so this makes few lists to allocate and free.
pub type Savings { pub readonly grid: Grid, by_length: List<List<[Int; 2]>> }
  claim @by_length.size == @grid.longest_stay
  claim every shorter, row in @by_length { row.size == @grid.last_point - shorter }

pub fn Savings.new(splits: Splits, groups: [List<Finding>], should_stop: fn() -> Bool) -> Savings
    fails Problem {
  proved require misses_none(splits, groups)
  proved require every group in groups {
    every found in group { is_found(splits, found) }
  }

  claim if succeeds { result.are_those_of(splits) }
  claim fails == (check_for_stop failed _)
  claim if fails { fails :stopped }

  grid = splits.quotes.grid
  var by_length = no_savings(grid, should_stop)
  for index, group in groups {
    invariant has_rows_of(by_length, grid)
    invariant has_no_wrong_saving(by_length, splits)
    invariant every done in groups[..index] {
      every found in done { is_kept(by_length, found) }
    }

    for at, found in group {
      invariant has_rows_of(by_length, grid)
      invariant has_no_wrong_saving(by_length, splits)
      invariant every done in groups[..index] {
        every earlier in done { is_kept(by_length, earlier) }
      }

      invariant every earlier in group[..at] { is_kept(by_length, earlier) }

      check_now_and_then(at, should_stop)
      keep(edit by_length, splits, found)
    }
  }

  // A release proves this function several times over, but the lemma just once.
  proof none_is_missed(by_length, splits, groups)
  Savings { grid, by_length }
}

fn no_savings(grid: Grid, should_stop: fn() -> Bool) -> List<List<[Int; 2]>> fails Problem {
  claim if succeeds { has_rows_of(result, grid) }
  claim every kind: Kind, stay: Stay {
    if succeeds { cell(result, kind, stay) == 0 }
  }

  claim fails == (check_for_stop failed _)
  claim if fails { fails :stopped }

  var by_length = List<List<[Int; 2]>>()
  for shorter in 0..grid.longest_stay {
    check_for_stop(should_stop)
    by_length.push(List.filled(grid.last_point - shorter, [0, 0]))
  }

  by_length
}

fn keep(edit by_length: List<List<[Int; 2]>>, splits: Splits, found: Finding) {
  proved require has_rows_of(by_length, splits.quotes.grid) and is_found(splits, found)
  proved require has_no_wrong_saving(by_length, splits)
  claim has_rows_of(by_length, splits.quotes.grid) and has_no_wrong_saving(by_length, splits)
  claim is_kept(by_length, found)
  claim every other: Finding {
    if is_kept(old by_length, other) { is_kept(by_length, other) }
  }

  by_length[found.stay.length() - 1][found.stay.entry][Int(found.cause.kind)] = found.saving
}

// Returns 0 if the stay has no oddity of this kind.
pub fn Savings.of(self, kind: Kind, stay: Stay) -> Int {
  require @grid.has(stay)

  @by_length[stay.length() - 1][stay.entry][Int(kind)]
}

pub spec fn Savings.are_those_of(self, splits: Splits) -> Bool {
  @grid == splits.quotes.grid and every kind: Kind, stay: Stay {
    if @grid.has(stay) { @of(kind, stay) == saving_on(splits, kind, stay) }
  }
}

// Returns the saving of the stay's oddity, or 0 if it has none of this kind.
pub spec fn saving_on(splits: Splits, kind: Kind, stay: Stay) -> Int {
  opaque  // Looking inside makes the proofs of the verdicts slow.

  claim result >= 0

  if splits.quotes.grid.has(stay) and find_oddity(splits, kind, stay) is some(oddity) {
    oddity.saving
  } else {
    0
  }
}

spec fn has_rows_of(by_length: [List<[Int; 2]>], grid: Grid) -> Bool {
  by_length.size == grid.longest_stay
    and every shorter, row in by_length { row.size == grid.last_point - shorter }
}

spec fn cell(by_length: [List<[Int; 2]>], kind: Kind, stay: Stay) -> Int {
  row = by_length.get(stay.exit - stay.entry - 1) else return 0
  savings = row.get(stay.entry) else return 0
  savings[Int(kind)]
}

spec fn is_kept(by_length: [List<[Int; 2]>], found: Finding) -> Bool {
  cell(by_length, found.cause.kind, found.stay) == found.saving
}

spec fn has_no_wrong_saving(by_length: [List<[Int; 2]>], splits: Splits) -> Bool {
  every kind: Kind, stay: Stay {
    cell(by_length, kind, stay) == 0 or cell(by_length, kind, stay) == saving_on(splits, kind, stay)
  }
}

proof fn none_is_missed(by_length: [List<[Int; 2]>], splits: Splits, groups: [List<Finding>]) {
  require has_rows_of(by_length, splits.quotes.grid) and has_no_wrong_saving(by_length, splits)
  require misses_none(splits, groups)
  require every group in groups {
    every found in group { is_kept(by_length, found) }
  }

  claim every kind: Kind, stay: Stay {
    if splits.quotes.grid.has(stay) {
      by_length[stay.exit - stay.entry - 1][stay.entry][Int(kind)] == saving_on(splits, kind, stay)
    }
  }
}
