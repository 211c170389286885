// Questions a garage's fee function, to rebuild its price table and find its oddities.
// Here times are Unix seconds, lengths are seconds and money is cents.

part comparison, report, survey, proofs/comparison, proofs/parking

import ./bands { Band, price_table }
import ./changes { Change, Move, PriceSummary, StayCounts, Tariffs }
import ./grid { Grid, Stay, stays_before_are_some_of_all }
import ./groups {
  Finding, finding, has_bargain, is_by_cause, is_found, is_worst_first, misses_none, repeats_none,
  worst_first,
}
import ./losses { Losses, bears_on, lacks_a_quote, was_lost }
import ./oddities { Kind, find_oddity, is_alternative, is_odd, is_real }
import ./problems { Mismatch, Problem }
import ./quotes { Answer, Price, Quotes, Ticket, total_fee }
import ./savings { Savings, saving_on }
import ./seconds { holds, in_seconds, is_on_points }
import ./settings { Settings }
import ./splits { Splits }
import ./stops
import ./verdicts { Side, Verdict, Verdicts, is_verdict, judge_all }

spec fn was_stopped() -> Bool { call_billing returned :stop or stops.check_for_stop failed _ }

// Calls `quote` with the entry and exit time of each stay on the grid, and again for each retry.
// Retries only use the quotes that `most_stays` leaves over, after one for each stay. The search
// that follows calls `should_stop` very often, so that has to be quick.
export fn probe(
  settings: Settings,
  quote: fn(Int, Int) -> Answer,
  should_stop: fn() -> Bool,
) -> Report fails Problem {
  claim never panics

  // The report is about the stays that the caller chose, and has the caller's shortest leg.
  claim every entry: Int, exit: Int {
    if succeeds {
      (result.price(entry, exit) is not none) == settings.includes(entry, exit)
    }
  }

  claim every entry: Int, exit: Int {
    if succeeds and settings.includes(entry, exit) {
      result.is_long_enough(entry, exit) == (exit - entry >= settings.shortest_leg)
    }
  }

  // Billing is asked about those stays and no others, until it says to stop.
  claim before call_billing(entry, exit) { settings.includes(entry, exit) }
  claim before call_billing { call_billing never returned :stop }

  // A stay gets one try, and no more retries than the caller chose.
  claim before call_billing(entry, exit) {
    call_billing(entry, exit).calls.size <= settings.retries
  }

  // The stays come in order, so a retry comes before the next stay.
  claim before call_billing(entry, exit) {
    every call_billing(from, to) returned _ { from < entry or from == entry and to <= exit }
  }

  // The harm would be asking again about a stay that has a fee, and perhaps getting another.
  claim before call_billing(entry, exit) { call_billing(entry, exit) never returned :fee(_) }

  // A stay is only given up on when it has had all of its tries, or the limit has none to spare.
  claim if succeeds and call_billing.calls.size < settings.most_stays {
    gave_up_on_none_early(settings.retries)
  }

  // The report counts just the gaps that got fewer retries than the caller chose.
  claim if succeeds {
    any short: SpecSet<Question> {
      short.size() == result.gaps_short_of_retries() and every stay: Question {
        short.has(stay)
          == (result.price(stay.entry, stay.exit) == :gap
            and call_billing(stay.entry, stay.exit).calls.size <= settings.retries)
      }
    }
  }

  // The harm would be blaming billing for a gap, when a higher limit would have tried it again.
  claim if succeeds and result.gaps_short_of_retries() == 0 {
    gave_up_on_none_early(settings.retries)
  }

  // The harm would be more quotes than the caller allowed, or any for a grid that's too large.
  claim call_billing.calls.size <= max(0, settings.most_stays)
  claim before call_billing { settings.stay_count() <= settings.most_stays }

  // A grid is refused for its size only if it's really too large, and with its true count.
  claim if fails :too_many_stays(count) {
    settings.stay_count() > settings.most_stays
      and if count is some(stays) {
        stays == settings.stay_count()
      } else {
        settings.stay_count() > Int.max_value()
      }
  }

  // Each price is billing's answer about that stay.
  claim every entry: Int, exit: Int {
    if succeeds and result.price(entry, exit) is some(price) {
      any call_billing(from, to) returned answer {
        from == entry and to == exit and price.records(answer)
      }
    }
  }

  // The harm would be a gap, or another fee, for a stay that billing gave a fee for.
  claim if succeeds {
    every call_billing(entry, exit) returned answer {
      if answer is :fee(cents) { result.price(entry, exit) == :fee(cents) }
    }
  }

  // The harm would be a failed quote that passes for free parking, or for any other fee.
  claim if succeeds {
    every call_billing(entry, exit) returned answer {
      if answer is :failed and call_billing(entry, exit) never returned :fee(_) {
        result.price(entry, exit) == :gap
      }
    }
  }

  // It takes bad settings, a stop or a negative fee to make a probe fail.
  claim if succeeds { settings.is_valid() and not was_stopped() }

  // The harm would be a search that was stopped and passes for a finished one.
  claim if was_stopped() { fails :stopped }

  claim if settings.is_valid() and not was_stopped() {
    succeeds or fails :saving_too_large and any call_billing returned :fee(cents) { cents < 0 }
  }

  var survey = begin_probe(settings)

  // Without this step, the proof about the shortest leg takes a long search.
  spec shortest_leg = max(1, settings.shortest_leg.ceil_div(settings.step))
  prove every entry: Int, exit: Int {
    if settings.includes(entry, exit) {
      (exit - entry >= shortest_leg * settings.step) == (exit - entry >= settings.shortest_leg)
    }
  } by {
    leg_is_rounded_up(settings, shortest_leg, entry, exit)
  }

  survey.ask_billing(quote)
  spec short = survey.short_stays
  report = finish_probe(settings, survey, should_stop)

  // This names the set that the claim about the count asks for.
  prove short.size() == report.gaps_short_of_retries()
  report
}

// A caller that asks billing itself makes a probe in steps. It begins with this, answers each of
// the survey's questions, and ends with `finish_probe`.
export fn begin_probe(settings: Settings) -> Survey fails Problem {
  claim never panics
  claim succeeds == settings.is_valid()
  claim if succeeds { result.is_new() and is_grid_of(result.grid, settings) }
  claim every entry: Int, exit: Int {
    if succeeds {
      (result.grid.stay_at(entry, exit) is not none) == settings.includes(entry, exit)
    }
  }

  claim if succeeds {
    result.retries.per_stay == settings.retries
      and result.grid.stays_before(result.grid.last_point) + result.retries.in_all
        == settings.most_stays
  }

  probed = Grid(settings.start, settings.end, settings.step, settings.longest_stay)
  prove every entry: Int, exit: Int {
    (probed.stay_at(entry, exit) is not none) == settings.includes(entry, exit)
  } by {
    grid_fits_settings(probed, settings, entry, exit)
  }

  if settings.shortest_leg < 0 { fail :negative_leg }
  if settings.most_stays < 0 { fail :negative_limit }
  if settings.retries < 0 { fail :negative_retries }
  stays = probed.stay_count()
  proof totals_agree(probed, settings)
  if stays > settings.most_stays { fail :too_many_stays(Int.of(stays)) }

  Survey(probed, Retries { per_stay: settings.retries, in_all: settings.most_stays - Int(stays) })
}

// Searches a survey that has no question left, given the settings that it began with.
export fn finish_probe(settings: Settings, take survey: Survey, should_stop: fn() -> Bool) -> Report
    fails Problem {
  require survey.is_finished()
  claim never panics
  claim if succeeds {
    result.splits.quotes.grid == survey.grid
      and result.splits.shortest_leg == max(1, settings.shortest_leg.ceil_div(survey.grid.step))
      and result.short_of_retries == survey.short_of_retries
  }

  claim every entry: Int, exit: Int {
    if succeeds { result.price(entry, exit) == survey.price_at(entry, exit) }
  }

  claim (fails :stopped) == (stops.check_for_stop failed _)
  claim if fails {
    fails :stopped or fails :saving_too_large and survey.has_negative_fee()
  }

  shortest_leg = max(1, settings.shortest_leg.ceil_div(survey.grid.step))
  short_of_retries = survey.short_of_retries
  splits = Splits(survey.into_quotes(), shortest_leg, should_stop)
  findings = worst_first(splits, should_stop)
  Report { splits, findings, short_of_retries }
}
