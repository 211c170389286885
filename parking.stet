// Questions a garage's fee function, to rebuild its price table and find its oddities.
// Here times are Unix seconds, lengths are seconds and money is cents.
//
// Go makes a probe in steps. It calls `begin_probe`, answers each of the survey's questions
// (survey.stet), and calls `finish_probe`. It then reads the report (report.stet), or compares two
// (comparison.stet). probe.stet takes the same steps in Stet, so that they can be proved together.

part comparison, probe, report, survey, proofs/comparison, proofs/parking

import ./bands { Band, price_table }
import ./changes { Change, Move, PriceSummary, StayCounts, Tariffs }
import ./grid { Grid, Stay, comes_before, stays_before_are_some_of_all }
import ./groups {
  Finding, finding, has_bargain, is_by_cause, is_found, is_worst_first, misses_none, repeats_none,
  worst_first,
}
import ./losses { Losses, bears_on, lacks_a_quote, was_lost }
import ./oddities { Kind, OddityInPoints, find_oddity, is_alternative, is_odd, is_real }
import ./problems { Mismatch, Problem }
import ./quotes { Price, Quotes, Ticket, total_fee }
import ./savings { Savings, saving_on }
import ./seconds { holds, in_seconds, is_on_points }
import ./settings { Settings }
import ./splits { Splits }
import ./stops
import ./verdicts { Side, Verdict, Verdicts, is_verdict, judge_all, verdict_count }

// Checks the settings, and returns a survey that has the first question ready.
export fn begin_probe(settings: Settings) -> Survey fails Problem {
  claim never panics
  claim succeeds == settings.is_valid()
  claim if succeeds { result.is_new() and is_grid_of(result.grid, settings) }
  claim every entry: Int, exit: Int {
    if succeeds {
      (result.grid.stay_at(entry, exit) is not none) == settings.includes(entry, exit)
    }
  }

  // Rounding the shortest leg to whole steps doesn't change which stays are long enough.
  claim every entry: Int, exit: Int {
    if succeeds and settings.includes(entry, exit) {
      (exit - entry >= result.shortest_leg * result.grid.step)
        == (exit - entry >= settings.shortest_leg)
    }
  }

  claim if succeeds {
    result.retries.per_stay == settings.retries
      and result.grid.stays_before(result.grid.last_point) + result.retries.in_all
        == settings.most_stays
  }

  probed = Grid(settings.start, settings.end, settings.step, settings.longest_stay)
  prove every entry: Int, exit: Int {
    (probed.stay_at(entry, exit) is not none) == settings.includes(entry, exit)
  } by {
    grid_fits_settings(probed, settings, entry, exit)
  }

  if settings.shortest_leg < 0 { fail :negative_leg }
  if settings.most_stays < 0 { fail :negative_limit }
  if settings.retries < 0 { fail :negative_retries }
  stays = probed.stay_count()
  proof totals_agree(probed, settings)
  if stays > settings.most_stays { fail :too_many_stays(Int.of(stays)) }

  shortest_leg = max(1, settings.shortest_leg.ceil_div(settings.step))

  // Without this step, the proof about the shortest leg takes a long search.
  prove every entry: Int, exit: Int {
    if settings.includes(entry, exit) {
      (exit - entry >= shortest_leg * settings.step) == (exit - entry >= settings.shortest_leg)
    }
  } by {
    leg_is_rounded_up(settings, shortest_leg, entry, exit)
  }

  retries = Retries { per_stay: settings.retries, in_all: settings.most_stays - Int(stays) }
  Survey(probed, shortest_leg, retries)
}

// Searches a survey that has no question left.
export fn finish_probe(take survey: Survey, should_stop: fn() -> Bool) -> Report fails Problem {
  require survey.is_finished()
  claim never panics
  claim if succeeds {
    result.splits.quotes.grid == survey.grid
      and result.splits.shortest_leg == survey.shortest_leg
      and result.short_of_retries == survey.short_of_retries
  }

  claim every entry: Int, exit: Int {
    if succeeds { result.price(entry, exit) == survey.price_at(entry, exit) }
  }

  claim (fails :stopped) == (stops.check_for_stop failed _)
  claim if fails {
    fails :stopped or fails :saving_too_large and survey.has_negative_fee()
  }

  shortest_leg = survey.shortest_leg
  short_of_retries = survey.short_of_retries
  splits = Splits(survey.into_quotes(), shortest_leg, should_stop)
  findings = worst_first(splits, should_stop)
  Report { splits, findings, short_of_retries }
}
