// Lets the caller stop a search. Each loop over the stays or the findings has to check, so that the
// work between two checks stays small however large the grid is.
//
// A function that checks should say what it fails with in a claim of its own. If that's joined to a
// claim about the calls of `check_for_stop`, a release can't use it to prove `probe`.

import ./problems { Problem }

// Checking at every item would cost a probe some 5% of its time.
const items_per_check = 32

pub fn check_for_stop(should_stop: fn() -> Bool) fails Problem {
  if should_stop() { fail :stopped }
}

// Checks at a loop's first item, and regularly after that.
pub fn check_now_and_then(items_done: Int, should_stop: fn() -> Bool) fails Problem {
  claim if fails { fails :stopped }

  if items_done % items_per_check == 0 { check_for_stop(should_stop) }
}
