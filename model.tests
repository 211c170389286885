// A slow, plain model of a report, and larger garages to try it on. It's written from SPEC.md and
// NOTES.md, works in seconds, and shares no code with the library.

import random

import ./bands { Band }
import ./parking { Answer, QuotedStay, Report, probe }
import ./quotes { Price }
import ./settings { Settings }

// `fees` has each stay that should be probed, by its entry and exit, with none if its quote fails.
pub data Model { settings: Settings, times: List<Int>, fees: Map<(Int, Int), Int?> }

// Draws a grid of up to 30 steps, whose end, longest stay and shortest leg needn't be whole steps.
pub fn Model.draw(seed: u64) -> Model {
  var rng = random.new(seed)
  step = [1, 7, 60, 900, 3600][rng.below(5)]
  start = [0, -5000, 1_799_193_617, Int.min_value(), Int.max_value() - 31 * step][rng.below(5)]
  settings = Settings {
    start,
    end: start + rng.between(step, 31 * step - 1),
    step,
    longest_stay: rng.between(step, 40 * step),
    shortest_leg: rng.between(0, 5 * step),
  }

  var times = [start] + List<Int>()
  while times[times.size - 1] <= settings.end - step { times.push(times[times.size - 1] + step) }

  tariff = Tariff.draw(edit rng)
  var fees = Map<(Int, Int), Int?>()
  for i, entry in times {
    for j, exit in times {
      if 0 < exit - entry <= settings.longest_stay {
        fees[(entry, exit)] = tariff.fee(i, j, edit rng)
      }
    }
  }

  Model { settings, times, fees }
}

// Returns the same grid, with another tariff's prices for a few of its stays, many or all.
pub fn Model.changed(self, seed: u64) -> Model {
  var rng = random.new(~seed)
  tariff = Tariff.draw(edit rng)
  share = [0.02, 0.3, 1.0][rng.below(3)]
  var fees = copy @fees
  for i, entry in @times {
    for j, exit in @times {
      if fees.has((entry, exit)) and rng.chance(share) {
        fees[(entry, exit)] = tariff.fee(i, j, edit rng)
      }
    }
  }

  Model { ..self, fees }
}

// The usual rules of a garage, in steps, with the chance of a stray fee and of a failed quote.
data Tariff { grace: Int, rate: Int, cap: Int, evening: Int, noise: F64, failures: F64 }

fn Tariff.draw(edit rng: random.Rng) -> Tariff {
  Tariff {
    grace: rng.below(3),
    rate: rng.between(1, 4),
    cap: rng.between(5, 60),
    evening: rng.below(40),
    noise: [0.0, 0.05, 0.5][rng.below(3)],
    failures: [0.0, 0.1, 0.6][rng.below(3)],
  }
}

fn Tariff.fee(self, entry: Int, exit: Int, edit rng: random.Rng) -> Int? {
  if rng.chance(@failures) { return none }
  if rng.chance(@noise) { return rng.between(-2, 20) }
  if exit - entry <= @grace { return 0 }
  if entry >= @evening { return 6 }
  min((exit - entry) * @rate, @cap)
}

pub fn Model.quote(self, entry: Int, exit: Int) -> Answer {
  fee = @fees.get((entry, exit)) else panic("{entry} to {exit} isn't on the grid")
  if fee is some(cents) { :fee(cents) } else { :failed }
}

// Draws how many of each stay's first tries fail, before billing answers as `fees` says.
pub fn Model.draw_slips(self, seed: u64) -> Map<(Int, Int), Int> {
  var rng = random.new(~seed)
  share = [0.02, 0.3, 1.0][rng.below(3)]
  Map.of(@fees.keys(), stay => (stay, if rng.chance(share) { rng.between(1, 4) } else { 0 }))
}

// Returns the stays that billing is asked about, in order, and the garage that a report then shows.
pub fn Model.retried(self, slips: Map<(Int, Int), Int>) -> (List<(Int, Int)>, Model) {
  var asked = List<(Int, Int)>(), fees = Map<(Int, Int), Int?>()
  for stay, fee in @fees {
    fees[stay] = none
    for tries_before in 0..=@settings.retries {
      // The limit has to leave a quote for each later stay.
      if asked.size + 1 + (@fees.size - fees.size) > @settings.most_stays { break }
      asked.push(stay)
      if fee is not none and tries_before >= slips[stay] {
        fees[stay] = fee
        break
      }
    }
  }

  (asked, Model { ..self, fees })
}

pub fn Model.report(self) -> Report {
  probe(@settings, (entry, exit) => @quote(entry, exit), () => false)
}

pub fn Model.quoted(self, entry: Int, exit: Int) -> QuotedStay? {
  QuotedStay { entry, exit, fee: try (try @fees.get((entry, exit))) }
}

pub fn Model.price(self, entry: Int, exit: Int) -> Price? {
  if (try @fees.get((entry, exit))) is some(cents) { :fee(cents) } else { :gap }
}

// Returns the soonest of the cheapest later exits.
pub fn Model.cheapest_later(self, entry: Int, exit: Int) -> QuotedStay? {
  later = @times.filter(time => time > exit).filter_map(time => @quoted(entry, time))
  later.sorted_by(stay => (stay.fee, stay.exit)).first()
}

// Returns the least total for each stay that can be covered, and the fewest legs that give it. The
// library chooses a first leg, so this joins two halves instead.
pub fn Model.cheapest_splits(self) -> Map<(Int, Int), (Int, Int)> {
  var best = Map<(Int, Int), (Int, Int)>()
  for (entry, exit) in @fees.keys().sorted_by(((from, to)) => to - from) {
    var ways = List<(Int, Int)>()
    if @quoted(entry, exit) is some(whole) { ways.push((whole.fee, 1)) }
    for middle in @times {
      if min(middle - entry, exit - middle) < @settings.shortest_leg { continue }
      first = best.get((entry, middle)) else continue
      second = best.get((middle, exit)) else continue
      ways.push((first.0 + second.0, first.1 + second.1))
    }

    if ways.sorted().first() is some(way) { best[(entry, exit)] = way }
  }

  best
}

pub fn band_has<P: Plain + Equal>(band: Band<P>, entry: Int, exit: Int) -> Bool {
  band.entries.first <= entry <= band.entries.last
    and band.exits.first <= exit <= band.exits.last
    and band.lengths.first <= exit - entry <= band.lengths.last
}
