// Gathers the oddities of every stay into groups, and puts the worst first.

import ./grid { Stay, comes_before }
import ./oddities { Kind, find_oddity, is_odd }
import ./problems { Problem }
import ./quotes { Ticket }
import ./sorting { Ranked, items_per_sort, sort_by_rank }
import ./splits { Splits }
import ./stops { check_for_stop, check_now_and_then }

// What a group's oddities have in common. The bargain is the fee of the leg that costs least for
// its length. That's usually the rate that makes the saving, but it can be an ordinary leg.
pub data Cause { kind: Kind, bargain: Int }

// An oddity without the stays that show it. Those can be found again, and keeping them all could
// take hundreds of times the memory.
pub data Finding { cause: Cause, stay: Stay, saving: Int }
  where saving > 0 and 0 <= stay.entry < stay.exit

// Ties go to the shorter stay, which is easier to check by hand.
pub Finding is Ranked {
  fn rank(self) -> (Int, Int) { (-@saving, @stay.length()) }
}

// Returns the groups in order of their worst findings' ranks. Ties go to the earlier stay.
pub fn worst_first(splits: Splits, should_stop: fn() -> Bool) -> List<List<Finding>> fails Problem {
  claim if succeeds {
    every group in result {
      every found in group { is_found(splits, found) }
    }
  }

  claim if succeeds { misses_none(splits, result) }
  claim if succeeds {
    is_worst_first(result) and is_by_cause(result) and repeats_none(result)
  }

  claim (fails :stopped) == (check_for_stop failed _)
  claim if fails {
    fails :stopped or fails :saving_too_large and splits.quotes.has_negative_fee()
  }

  findings = all_findings(splits, should_stop)
  gather(sort_by_rank(findings, items_per_sort, should_stop), should_stop)
}

// Keeps the order of the findings, both within each group and among the groups' first ones.
fn gather(findings: [Finding], should_stop: fn() -> Bool) -> List<List<Finding>> fails Problem {
  proved require is_descending(findings)
  claim fails == (check_for_stop failed _)
  claim if fails { fails :stopped }
  claim if succeeds { is_worst_first(result) and is_by_cause(result) }
  claim every stay: Stay, kind: Kind {
    if succeeds {
      result.sum(group => times_listed(group, kind, stay)) == times_listed(findings, kind, stay)
    }
  }

  claim if succeeds {
    every group in result {
      every found in group { findings.has(found) }
    }
  }

  claim if succeeds {
    every found in findings {
      any group in result { group.has(found) }
    }
  }

  var gathered = Gathered { groups: [], index_of: Map() }
  for at, found in findings {
    invariant every other: Finding { is_in(gathered.groups, other) == findings[..at].has(other) }

    check_now_and_then(at, should_stop)
    gathered.add(found)
  }

  take gathered.groups
}

// The groups so far, and where to find the one for each cause.
type Gathered { groups: List<List<Finding>>, index_of: Map<Cause, Size> }
  claim is_worst_first(@groups) and is_by_cause(@groups)
  claim every cause, index in @index_of {
    index < @groups.size and @groups[index][0].cause == cause
  }
  claim every index, group in @groups { @index_of.get(group[0].cause) == index }

fn Gathered.add(edit self, found: Finding) {
  proved require every group in @groups {
    every earlier in group { earlier.saving >= found.saving }
  }

  claim every other: Finding {
    is_in(@groups, other) == (is_in(old @groups, other) or other == found)
  }

  claim every stay: Stay, kind: Kind {
    @groups.sum(group => times_listed(group, kind, stay))
      == (old @groups).sum(group => times_listed(group, kind, stay))
        + if found.cause.kind == kind and found.stay == stay { 1 } else { 0 }
  }

  if @index_of.get(found.cause) is some(index) {
    @groups[index].push(found)
  } else {
    @index_of[found.cause] = @groups.size
    @groups.push([found])
  }
}

spec fn is_in(groups: [List<Finding>], found: Finding) -> Bool {
  any group in groups { group.has(found) }
}

fn all_findings(splits: Splits, should_stop: fn() -> Bool) -> List<Finding> fails Problem {
  claim if succeeds {
    every found in result { is_found(splits, found) }
  }

  claim every stay: Stay, kind: Kind {
    if succeeds and is_odd(splits, kind, stay) { lists(result, kind, stay) }
  }

  claim every stay: Stay, kind: Kind {
    if succeeds { times_listed(result, kind, stay) <= 1 }
  }

  claim (fails :stopped) == (check_for_stop failed _)
  claim if fails {
    fails :stopped or fails :saving_too_large and splits.quotes.has_negative_fee()
  }

  var findings = List<Finding>()
  for entry in 0..splits.quotes.grid.last_point {
    invariant every stay: Stay, kind: Kind {
      if is_odd(splits, kind, stay) and stay.entry < entry { lists(findings, kind, stay) }
    }

    for exit in entry + 1..splits.quotes.grid.last_exit(entry) + 1 {
      invariant check_for_stop never failed _
      invariant every stay: Stay, kind: Kind {
        if is_odd(splits, kind, stay) and comes_before(stay.entry, stay.exit, entry, exit) {
          lists(findings, kind, stay)
        }
      }

      invariant every stay: Stay, kind: Kind {
        times_listed(findings, kind, stay)
          <= if comes_before(stay.entry, stay.exit, entry, exit) { 1 } else { 0 }
      }

      check_now_and_then(exit - entry - 1, should_stop)
      if finding(splits, :leave_later, Stay { entry, exit }) is some(found) { findings.push(found) }
      if finding(splits, :reenter, Stay { entry, exit }) is some(found) { findings.push(found) }
    }
  }

  findings
}

pub fn finding(splits: Splits, kind: Kind, stay: Stay) -> Finding? fails Problem {
  require splits.quotes.grid.has(stay)
  claim if succeeds { (result is not none) == is_odd(splits, kind, stay) }
  claim if succeeds and result is some(found) {
    found.stay == stay and found.cause.kind == kind and is_found(splits, found)
  }

  claim if fails { fails :saving_too_large and splits.quotes.has_negative_fee() }
  claim fails == (find_oddity(splits, kind, stay) is some(odd) and odd.saving > Int.max_value())

  oddity = try find_oddity(splits, kind, stay)
  saving = Int.of(oddity.saving) else fail :saving_too_large
  Finding { cause: Cause { kind, bargain: bargain(oddity.instead).fee }, stay, saving }
}

pub spec fn is_found(splits: Splits, found: Finding) -> Bool {
  splits.quotes.grid.has(found.stay)
    and find_oddity(splits, found.cause.kind, found.stay) is some(oddity)
    and oddity.saving == found.saving
    and has_bargain(oddity.instead, found.cause.bargain)
}

pub spec fn misses_none(splits: Splits, groups: [List<Finding>]) -> Bool {
  every stay: Stay, kind: Kind {
    if is_odd(splits, kind, stay) {
      any group in groups { lists(group, kind, stay) }
    }
  }
}

spec fn lists(findings: [Finding], kind: Kind, stay: Stay) -> Bool {
  any found in findings { found.cause.kind == kind and found.stay == stay }
}

pub spec fn repeats_none(groups: [List<Finding>]) -> Bool {
  every stay: Stay, kind: Kind { groups.sum(group => times_listed(group, kind, stay)) <= 1 }
}

spec fn times_listed(findings: [Finding], kind: Kind, stay: Stay) -> Int {
  findings.count(found => found.cause.kind == kind and found.stay == stay)
}

// Says that two findings are in the same group just when they have the same cause.
pub spec fn is_by_cause(groups: [List<Finding>]) -> Bool {
  every i, group in groups {
    group.size > 0
      and (every found in group { found.cause == group[0].cause })
      and every earlier in 0..i { groups[earlier][0].cause != group[0].cause }
  }
}

pub spec fn is_worst_first(groups: [List<Finding>]) -> Bool {
  (every group in groups { group.size > 0 and is_descending(group) })
    and every i in 1..groups.size { groups[i - 1][0].saving >= groups[i][0].saving }
}

spec fn is_descending(findings: [Finding]) -> Bool {
  every i in 0..findings.size {
    every j in i..findings.size { findings[i].saving >= findings[j].saving }
  }
}

// Returns the first of the tickets that cost least for each step of their time.
fn bargain(tickets: [Ticket]) -> Ticket {
  require not tickets.is_empty()
  proved require every ticket in tickets { ticket.stay.entry < ticket.stay.exit }
  claim has_bargain(tickets, result.fee)

  var best = 0
  for next in 1..tickets.size {
    invariant best < next and is_first_best(tickets[..next], best)

    if has_lower_rate(tickets[next], tickets[best]) { best = next }
  }

  tickets[best]
}

fn has_lower_rate(ticket: Ticket, other: Ticket) -> Bool {
  i128(ticket.fee) * other.stay.length() < i128(other.fee) * ticket.stay.length()
}

// Says that this is the fee of the first ticket with the lowest rate.
pub spec fn has_bargain(tickets: [Ticket], fee: Int) -> Bool {
  any at, ticket in tickets { ticket.fee == fee and is_first_best(tickets, at) }
}

spec fn is_first_best(tickets: [Ticket], at: Int) -> Bool {
  0 <= at < tickets.size and every i, other in tickets {
    if i < at { is_better(tickets[at], other) } else { not is_better(other, tickets[at]) }
  }
}

// Says that `a` costs less for each step than `b` does. It checks `has_lower_rate`, so keep them
// apart.
spec fn is_better(a: Ticket, b: Ticket) -> Bool {
  a.fee * (b.stay.exit - b.stay.entry) < b.fee * (a.stay.exit - a.stay.entry)
}
