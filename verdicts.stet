// Says what became of each oddity, from an old report to a new one.

must only panic explicitly

import ./grid { Stay, comes_before }
import ./losses { Losses, lacks_a_quote }
import ./oddities { Kind }
import ./problems { Problem }
import ./savings { Savings, saving_on }
import ./sorting { Ranked, is_ranked, items_per_sort, sort_by_rank }
import ./splits { Splits }
import ./stops { check_for_stop, check_now_and_then }

pub type Verdict = new | larger | unsure | smaller | mended | unchanged

pub const verdict_count = Verdict.all.size

// Each verdict has its oddities listed, except `unchanged`, which is last.
const listed_verdicts = verdict_count - 1

// It checks `judge`, so keep them apart.
pub spec fn is_verdict(
  verdict: Verdict,
  older: Splits,
  newer: Splits,
  kind: Kind,
  stay: Stay,
) -> Bool {
  was = saving_on(older, kind, stay)
  now = saving_on(newer, kind, stay)
  is_unsure = was < now
      and lacks_a_quote(older.quotes, newer.quotes, older.shortest_leg, kind, stay)
    or now < was and lacks_a_quote(newer.quotes, older.quotes, newer.shortest_leg, kind, stay)
  match verdict {
    :unchanged => 0 < was == now
    :unsure => is_unsure
    :new => not is_unsure and 0 == was < now
    :mended => not is_unsure and 0 == now < was
    :larger => not is_unsure and 0 < was < now
    :smaller => not is_unsure and 0 < now < was
  }
}

// What the verdicts need to know about one of the two reports.
pub data Side { splits: read Splits, savings: Savings, losses: Losses }

spec fn Side.faces(self, other: Side) -> Bool {
  @savings.are_those_of(@splits)
    and identical(@losses.quotes, @splits.quotes)
    and identical(@losses.other, other.splits.quotes)
    and @losses.shortest_leg == @splits.shortest_leg
}

// Returns none if neither report has this oddity.
fn judge(older: Side, newer: Side, kind: Kind, stay: Stay) -> Verdict? {
  proved require older.faces(newer) and newer.faces(older) and newer.savings.grid.has(stay)
  claim every verdict: Verdict {
    (result == verdict) == is_verdict(verdict, older.splits, newer.splits, kind, stay)
  }

  was = older.savings.of(kind, stay)
  now = newer.savings.of(kind, stay)
  if was == now {
    return if was == 0 { none } else { :unchanged }
  }

  if now > was {
    if older.losses.bear_on(kind, stay) { :unsure } else if was == 0 { :new } else { :larger }
  } else {
    if newer.losses.bear_on(kind, stay) { :unsure } else if now == 0 { :mended } else { :smaller }
  }
}

// An oddity whose two savings are `size` apart.
pub data Difference { kind: Kind, stay: Stay, size: Int }
  where size > 0 and 0 <= stay.entry < stay.exit

pub Difference is Ranked {
  fn rank(self) -> (Int, Int) { (-@size, @stay.length()) }
}

// `lists` has one for each verdict that's listed, in their order.
pub data Verdicts { lists: [List<Difference>; listed_verdicts], unchanged: Int }

// Says that each oddity is listed once under its verdict, or else counted as unchanged.
pub spec fn Verdicts.are_those_of(self, older: Splits, newer: Splits) -> Bool {
  @unchanged == unchanged_count(older, newer, newer.quotes.grid.last_point)
    and every verdict: Verdict, listed: Difference {
      if verdict is not :unchanged {
        @lists[Int(verdict)].count_of(listed)
          == if is_due(listed, verdict, older, newer) { 1 } else { 0 }
      }
    }
}

pub spec fn is_due(listed: Difference, verdict: Verdict, older: Splits, newer: Splits) -> Bool {
  was = saving_on(older, listed.kind, listed.stay)
  now = saving_on(newer, listed.kind, listed.stay)
  is_verdict(verdict, older, newer, listed.kind, listed.stay)
    and listed.size == max(was - now, now - was)
}

// Counts the unchanged oddities whose entry is before this point.
spec fn unchanged_count(older: Splits, newer: Splits, point: Int) -> Int {
  if not 0 < point <= newer.quotes.grid.last_point { return 0 }
  unchanged_count(older, newer, point - 1)
    + unchanged_in_row(older, newer, point - 1, newer.quotes.grid.last_exit(point - 1))
}

spec fn unchanged_in_row(older: Splits, newer: Splits, entry: Int, last_exit: Int) -> Int {
  stay = Stay { entry, exit: last_exit }
  if not newer.quotes.grid.has(stay) { return 0 }
  unchanged_in_row(older, newer, entry, last_exit - 1)
    + (if is_verdict(:unchanged, older, newer, :leave_later, stay) { 1 } else { 0 })
    + if is_verdict(:unchanged, older, newer, :reenter, stay) { 1 } else { 0 }
}

// Each list is in order of rank. Ties go to the earlier stay, and then to leaving later.
pub fn judge_all(older: Side, newer: Side, should_stop: fn() -> Bool) -> Verdicts fails Problem {
  proved require older.faces(newer) and newer.faces(older)
  claim if succeeds { result.are_those_of(older.splits, newer.splits) }
  claim if succeeds {
    every list in result.lists { is_ranked(list) }
  }

  claim fails == (check_for_stop failed _)
  claim if fails { fails :stopped }

  var verdicts = in_grid_order(older, newer, should_stop)
  for at in 0..verdicts.lists.size {
    verdicts.lists[at] =
      sort_by_rank(replace(edit verdicts.lists[at], []), items_per_sort, should_stop)
  }

  verdicts
}

fn in_grid_order(older: Side, newer: Side, should_stop: fn() -> Bool) -> Verdicts fails Problem {
  proved require older.faces(newer) and newer.faces(older)
  claim if succeeds { result.are_those_of(older.splits, newer.splits) }
  claim fails == (check_for_stop failed _)
  claim if fails { fails :stopped }

  var verdicts = Verdicts { lists: [List<Difference>(); listed_verdicts], unchanged: 0 }
  for entry in 0..newer.savings.grid.last_point {
    invariant verdicts.unchanged == unchanged_count(older.splits, newer.splits, entry)
    invariant verdicts.lists_those_before(older.splits, newer.splits, entry, 0)

    for exit in entry + 1..newer.savings.grid.last_exit(entry) + 1 {
      invariant verdicts.unchanged
        == unchanged_count(older.splits, newer.splits, entry)
          + unchanged_in_row(older.splits, newer.splits, entry, exit - 1)
      invariant verdicts.lists_those_before(older.splits, newer.splits, entry, exit)

      check_now_and_then(exit - entry - 1, should_stop)
      verdicts.add(older, newer, :leave_later, Stay { entry, exit })
      verdicts.add(older, newer, :reenter, Stay { entry, exit })
    }
  }

  verdicts
}

spec fn Verdicts.lists_those_before(
  self,
  older: Splits,
  newer: Splits,
  entry: Int,
  exit: Int,
) -> Bool {
  every verdict: Verdict, listed: Difference {
    is_done = comes_before(listed.stay.entry, listed.stay.exit, entry, exit)
    if verdict is not :unchanged {
      @lists[Int(verdict)].count_of(listed)
        == if is_done and is_due(listed, verdict, older, newer) { 1 } else { 0 }
    }
  }
}

fn Verdicts.add(edit self, older: Side, newer: Side, kind: Kind, stay: Stay) {
  proved require older.faces(newer) and newer.faces(older) and newer.savings.grid.has(stay)
  claim @unchanged
    == old @unchanged
      + if is_verdict(:unchanged, older.splits, newer.splits, kind, stay) { 1 } else { 0 }
  claim every verdict: Verdict, listed: Difference {
    is_added = listed.kind == kind
      and listed.stay == stay
      and is_due(listed, verdict, older.splits, newer.splits)
    if verdict is not :unchanged {
      @lists[Int(verdict)].count_of(listed)
        == (old @lists)[Int(verdict)].count_of(listed) + if is_added { 1 } else { 0 }
    }
  }

  found = judge(older, newer, kind, stay) else return
  if found is :unchanged {
    @count_unchanged()
  } else {
    size = (newer.savings.of(kind, stay) - older.savings.of(kind, stay)).abs()
    @lists[Int(found)].push(Difference { kind, stay, size })
  }
}

// Nothing proves that this count fits in 64 bits. It has a public function to itself so that
// `compare` can name it, and let off just this overflow from its claim that it never panics.
pub fn Verdicts.count_unchanged(edit self) { @unchanged += 1 }

pub fn Verdicts.count(self, verdict: Verdict) -> Int {
  if verdict is :unchanged { @unchanged } else { @lists[Int(verdict)].size }
}
