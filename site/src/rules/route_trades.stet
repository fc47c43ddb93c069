// The outer half of a route's search, which takes or leaves each fix that adds time.
part of route_search

// A scene that may yet be on target.
data Hope { work: [Work] }

spec fn count_met(hopes: [Hope], budget: Int, fixes: [FixId]) -> Int {
  hopes.count(hope => exact_time(hope.work, fixes) <= budget)
}

// Whether these are all the scenes that a list between `taken` and `open` might have on target.
spec fn are_the_hopes(hopes: [Hope], forecast: Forecast, taken: [FixId], open: [FixId]) -> Bool {
  every rival: List<FixId> {
    if lies_between(rival, taken, open) {
      forecast.exact_reach(rival) == count_met(hopes, forecast.budget, rival)
    }
  }
}

fn still_possible(hopes: [Hope], budget: Int, taken: [FixId], open: [FixId]) -> List<Hope> {
  claim every rival: List<FixId> {
    if lies_between(rival, taken, open) {
      count_met(result, budget, rival) == count_met(hopes, budget, rival)
    }
  }

  most = taken + open
  prove every rival: List<FixId> {
    if lies_between(rival, taken, open) {
      every hope in hopes {
        exact_time(hope.work, rival) > budget or best_time(hope.work, taken, most) <= budget
      }
    }
  } by {
    prove every hope in hopes {
      exact_time(hope.work, rival) > budget or best_time(hope.work, taken, most) <= budget
    } by {
      frame.best_is_unbeaten(hope.work, taken, rival, most)
    }
  }

  hopes.filter(hope => fits_at_best(hope.work, budget, taken, most))
}

// Whether `best` is the list from `before`, or else a better one of those that were tried.
spec fn Terms.keeps_or_betters_standing(
  self,
  forecast: Forecast,
  best: [FixId],
  before: [FixId],
  taken: [FixId],
  open: [FixId],
) -> Bool {
  standing(forecast, @options, best) <= standing(forecast, @options, before)
    and (identical(best, before) or lies_between(best, taken, open))
}

// Whether no list between `taken` and `open` has more scenes on target, or as many for less.
spec fn Terms.has_best_standing(
  self,
  forecast: Forecast,
  best: [FixId],
  taken: [FixId],
  open: [FixId],
) -> Bool {
  every rival: List<FixId> {
    if lies_between(rival, taken, open) {
      standing(forecast, @options, best) <= standing(forecast, @options, rival)
    }
  }
}

// Tries the `taken` fixes with every choice of the `trades` and the `savers`. Returns false if it
// gave up.
fn Progress.search_trades(
  edit self,
  forecast: Forecast,
  terms: Terms,
  hopes: [Hope],
  taken: [FixId],
  trades: [FixId],
  savers: [FixId],
) -> Bool {
  proved require terms.budget == forecast.budget and @reached == forecast.exact_reach(@best)
  proved require are_savers(forecast, savers)
    and are_the_hopes(hopes, forecast, taken, trades + savers)
  claim @reached == forecast.exact_reach(@best)
  claim terms.keeps_or_betters_standing(forecast, @best, old @best, taken, trades + savers)
  claim if result {
    terms.has_best_standing(forecast, @best, taken, trades + savers)
  }

  claim result or terms.options.size > always_searched

  open = trades + savers
  left = still_possible(hopes, terms.budget, taken, open)
  prove every rival: List<FixId> {
    if lies_between(rival, taken, open) {
      forecast.exact_reach(rival) <= left.size
        and price(terms.options, taken) <= price(terms.options, rival)
    }
  } by {
    more_fixes_cost_more(terms.options, taken, rival)
  }

  if (-left.size, price(terms.options, taken)) >= (-@reached, price(terms.options, @best)) {
    return true
  }

  if trades.is_empty() {
    return @aim_for_reachable_scenes(forecast, terms, taken, savers)
  }

  if @effort_left < 0 and terms.options.size > always_searched { return false }

  @effort_left -= timings_per_trade * effort_of_timing(forecast, taken + trades + savers)
  (more, rest) = (taken + [trades[0]], trades[1..])
  prove every rival: List<FixId> {
    lies_between(rival, taken, open)
      == (lies_between(rival, taken, rest + savers) or lies_between(rival, more, rest + savers))
  }

  @search_trades(forecast, terms, left, taken, rest, savers)
    and @search_trades(forecast, terms, left, more, rest, savers)
}

// Goes on from `search_trades` once only savers are left, so that no list reaches more than all of
// them do.
fn Progress.aim_for_reachable_scenes(
  edit self,
  forecast: Forecast,
  terms: Terms,
  taken: [FixId],
  savers: [FixId],
) -> Bool {
  proved require terms.budget == forecast.budget and @reached == forecast.exact_reach(@best)
  proved require are_savers(forecast, savers)
  claim @reached == forecast.exact_reach(@best)
  claim terms.keeps_or_betters_standing(forecast, @best, old @best, taken, savers)
  claim if result { terms.has_best_standing(forecast, @best, taken, savers) }
  claim result or terms.options.size > always_searched

  most = taken + savers
  reachable = forecast.reached(most)
  prove every rival: List<FixId> {
    if lies_between(rival, taken, savers) {
      forecast.exact_reach(rival) <= reachable
        and (forecast.exact_reach(rival) == reachable) == does_as_well(forecast, rival, most)
    }
  } by {
    more_do_as_well(forecast, rival, most, savers)

    // So a rival has as many scenes only if it has the very same ones, which are the goals below.
    reaches_as_many(forecast, most, rival)
  }

  if reachable < @reached { return true }
  if reachable > @reached { (@best, @reached) = (most, reachable) }
  goals = goals_of(forecast, most)
  @search_savers(terms, goals, taken, savers)
}
