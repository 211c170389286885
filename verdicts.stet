// Says what became of each oddity, from an old report to a new one.

import ./grid { Stay }
import ./losses { Losses }
import ./oddities { Kind }
import ./problems { Problem }
import ./savings { Savings }
import ./sorting { Ranked, items_per_sort, sort_by_rank }
import ./stops { check_now_and_then }

// Those before `unchanged` have their oddities listed.
pub type Verdict = new | larger | unsure | smaller | mended | unchanged

const listed_verdicts = Int(Verdict.unchanged)

// What the verdicts need to know about one of the two reports.
pub data Side { savings: Savings, losses: Losses }

// Returns none if neither report has this oddity.
fn judge(older: Side, newer: Side, kind: Kind, stay: Stay) -> Verdict? {
  was = older.savings.of(kind, stay)
  now = newer.savings.of(kind, stay)
  if was == now {
    return if was == 0 { none } else { :unchanged }
  }

  if now > was {
    if older.losses.bear_on(kind, stay) { :unsure } else if was == 0 { :new } else { :larger }
  } else {
    if newer.losses.bear_on(kind, stay) { :unsure } else if now == 0 { :mended } else { :smaller }
  }
}

// An oddity whose two savings are `size` apart.
pub data Difference { kind: Kind, stay: Stay, size: Int }
  where size > 0 and 0 <= stay.entry < stay.exit

pub Difference is Ranked {
  fn rank(self) -> (Int, Int) { (-@size, @stay.length()) }
}

// `lists` has one for each verdict that's listed, in their order.
pub data Verdicts { lists: List<List<Difference>>, unchanged: Int }

// Each list is in order of rank. Ties go to the earlier stay, and then to leaving later.
pub fn judge_all(older: Side, newer: Side, should_stop: fn() -> Bool) -> Verdicts fails Problem {
  var verdicts = in_grid_order(older, newer, should_stop)
  for edit list in verdicts.lists {
    list = sort_by_rank(replace(edit list, []), items_per_sort, should_stop)
  }

  verdicts
}

fn in_grid_order(older: Side, newer: Side, should_stop: fn() -> Bool) -> Verdicts fails Problem {
  var verdicts = Verdicts { lists: List.filled(listed_verdicts, List<Difference>()), unchanged: 0 }
  for entry in 0..newer.savings.grid.last_point {
    for exit in entry + 1..newer.savings.grid.last_exit(entry) + 1 {
      check_now_and_then(exit - entry - 1, should_stop)
      verdicts.add(older, newer, :leave_later, Stay { entry, exit })
      verdicts.add(older, newer, :reenter, Stay { entry, exit })
    }
  }

  verdicts
}

fn Verdicts.add(edit self, older: Side, newer: Side, kind: Kind, stay: Stay) {
  verdict = judge(older, newer, kind, stay) else return
  if verdict is :unchanged {
    @unchanged += 1
  } else {
    size = (newer.savings.of(kind, stay) - older.savings.of(kind, stay)).abs()
    @lists[Int(verdict)].push(Difference { kind, stay, size })
  }
}

pub fn Verdicts.count(self, verdict: Verdict) -> Int {
  if verdict is :unchanged { @unchanged } else { @lists[Int(verdict)].size }
}
