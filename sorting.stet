// A stable sort that can be stopped.

import ./problems { Problem }
import ./stops { check_for_stop, check_now_and_then }

// A sort can't be stopped, so only this many items are sorted at once. It takes about 0.25 s.
pub const items_per_sort = 2_000_000

// The lowest rank comes first.
pub trait Ranked: Plain + Equal { rank(self) -> (Int, Int) uses nothing }

pub spec fn is_ranked<T: Ranked>(items: [T]) -> Bool {
  every i in 0..items.size {
    every j in i..items.size { items[i].rank() <= items[j].rank() }
  }
}

// Items of equal rank keep their order.
pub fn sort_by_rank<T: Ranked>(
  take items: List<T>,
  run_size: Size,
  should_stop: fn() -> Bool,
) -> List<T> fails Problem {
  require run_size >= 1
  claim fails == (check_for_stop failed _)
  claim if fails { fails :stopped }
  claim if succeeds { is_ranked(result) and is_permutation(result, old items) }

  merge_all(sorted_runs(items, run_size, should_stop), should_stop)
}

// Cuts the items into runs of at most this size, and sorts each by rank.
pub fn sorted_runs<T: Ranked>(
  take items: List<T>,
  size: Size,
  should_stop: fn() -> Bool,
) -> List<List<T>> fails Problem {
  require size >= 1
  claim fails == (check_for_stop failed _)
  claim if fails { fails :stopped }
  claim if succeeds {
    every run in result { is_ranked(run) }
  }

  claim every item: T {
    if succeeds { total_count(result, item) == (old items).count_of(item) }
  }

  var runs = List<List<T>>()
  while items.size > size {
    invariant every item: T {
      items.count_of(item) + total_count(runs, item) == (old items).count_of(item)
    }

    runs.insert(0, sort_run(items.split_off(items.size - size), should_stop))
  }

  runs.insert(0, sort_run(items, should_stop))
  runs
}

fn sort_run<T: Ranked>(take run: List<T>, should_stop: fn() -> Bool) -> List<T> fails Problem {
  claim fails == (check_for_stop failed _)
  claim if fails { fails :stopped }
  claim if succeeds { is_ranked(result) }
  claim every item: T {
    if succeeds { result.count_of(item) == (old run).count_of(item) }
  }

  check_for_stop(should_stop)
  run.sort_by(item => item.rank())
  run
}

spec fn total_count<T: Ranked>(runs: [List<T>], item: T) -> Int {
  runs.sum(run => run.count_of(item))
}

// Merges neighbors, in passes, until one run is left. Items of equal rank keep their order.
pub fn merge_all<T: Ranked>(take runs: List<List<T>>, should_stop: fn() -> Bool) -> List<T>
    fails Problem {
  proved require every run in runs { is_ranked(run) }
  claim fails == (check_for_stop failed _)
  claim if fails { fails :stopped }
  claim if succeeds { is_ranked(result) }
  claim every item: T {
    if succeeds { result.count_of(item) == total_count(old runs, item) }
  }

  var at = 0
  while runs.size > 1 {
    invariant every item: T { total_count(runs, item) == total_count(old runs, item) }

    if at + 1 >= runs.size { at = 0 }
    second = runs.remove(at + 1)
    runs[at] = merge(runs[at], second, should_stop)
    at += 1
  }

  runs.pop() else []
}

fn merge<T: Ranked>(first: [T], second: [T], should_stop: fn() -> Bool) -> List<T> fails Problem {
  proved require is_ranked(first) and is_ranked(second)
  claim fails == (check_for_stop failed _)
  claim if fails { fails :stopped }
  claim if succeeds { is_ranked(result) }
  claim every item: T {
    if succeeds {
      result.count_of(item) == first.count_of(item) + second.count_of(item)
    }
  }

  var merged = List<T>(), i = 0, j = 0
  merged.reserve(first.size + second.size)
  while i < first.size or j < second.size {
    invariant 0 <= i <= first.size and 0 <= j <= second.size and is_ranked(merged)
    invariant every earlier in merged {
      (i == first.size or earlier.rank() <= first[i].rank())
        and (j == second.size or earlier.rank() <= second[j].rank())
    }

    invariant every item: T {
      merged.count_of(item) == first[..i].count_of(item) + second[..j].count_of(item)
    }

    check_now_and_then(merged.size, should_stop)
    if j == second.size or i < first.size and first[i].rank() <= second[j].rank() {
      merged.push(first[i])
      i += 1
    } else {
      merged.push(second[j])
      j += 1
    }
  }

  merged
}
