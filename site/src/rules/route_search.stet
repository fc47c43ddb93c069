// Looks for the best list of fixes for a route. It takes or leaves one fix at a time, and turns
// back as soon as what's left can't reach the scenes, or can't beat the best list so far.
//
// It decides first on the trades. More savers never hurt, so it's then known which scenes can be
// reached. route.stet lists all the stages.
import ./board { Board }
import ./fix { Days, Loss }
import ./forecast { Forecast, Load, is_of_proved_size }
import ./frame { FixId, Side, Work, adds_time, exact_side, exact_time, best_time, fits_at_best }

part route_trades, route_savers, route_effort

// With this many fixes to choose from, or fewer, the search never gives up.
const always_searched = 12

// A fix that a route may use.
pub data Option { fix: FixId, loss: Loss, days: Days }

// A Map has no more fixes than this, so their days can't overflow when they're added up.
pub type Options = List<Option> where it.size < 1 << 32

pub fn price(options: Options, fixes: [FixId]) -> (Int, Int, Int, Int) {
  claim never panics

  (
    options.count(it => it.loss == :obvious and fixes.has(it.fix)),
    options.count(it => it.loss == :slight and fixes.has(it.fix)),
    options.sum(it => if fixes.has(it.fix) { it.days.units } else { 0 }),
    options.count(it => fixes.has(it.fix)),
  )
}

// Routes are compared by this, and the least is the best.
pub spec fn standing(
  forecast: Forecast,
  options: Options,
  fixes: [FixId],
) -> (Int, (Int, Int, Int, Int)) {
  (-forecast.exact_reach(fixes), price(options, fixes))
}

// Whether `fixes` bring up every scene that the `others` would.
pub spec fn does_as_well(forecast: Forecast, fixes: [FixId], others: [FixId]) -> Bool {
  every scene in forecast.scenes {
    if scene.exact_time(others) <= forecast.budget { scene.exact_time(fixes) <= forecast.budget }
  }
}

pub spec fn are_among(fixes: [FixId], others: [FixId]) -> Bool {
  every fix in fixes { others.has(fix) }
}

// `is_best` is false if the search gave up.
pub data Found { fixes: List<FixId>, is_best: Bool }

data Terms { options: Options, budget: Int }

// The best list so far, and how many scenes it has on target. The search among savers goes only by
// its goals, so the stages that start one keep `reached` true.
data Progress { best: List<FixId>, reached: Int, effort_left: Int }

// Improves on `first`. It's quickest if the options that cost most come first.
pub fn search(forecast: Forecast, options: Options, first: [FixId], effort: Int) -> Found {
  spec all = options.map(it => it.fix)
  proved require are_among(first, all)

  claim are_among(result.fixes, all)
  claim standing(forecast, options, result.fixes) <= standing(forecast, options, first)
  claim if options.size <= 12 { result.is_best }
  claim if result.is_best {
    every rival: List<FixId> {
      if are_among(rival, all) {
        standing(forecast, options, result.fixes) <= standing(forecast, options, rival)
      }
    }
  }

  fixes = options.map(it => it.fix)
  (trades, savers) = trades_and_savers(forecast, fixes)
  terms = Terms { options, budget: forecast.budget }
  var progress = Progress { best: first, reached: forecast.reached(first), effort_left: effort }
  progress.try_replacing_savers(forecast, terms, fixes, trades, savers)

  hopes = forecast.scenes.map(scene => Hope { work: scene.work })
  prove every rival: List<FixId> {
    forecast.exact_reach(rival) == count_met(hopes, forecast.budget, rival)
  }

  is_best = progress.search_trades(forecast, terms, hopes, [], trades, savers)
  Found { fixes: progress.best, is_best }
}

// On a large board, the full search never gets back to its first choices. So it begins by seeing
// which of the route's savers each other fix could replace.
fn Progress.try_replacing_savers(
  edit self,
  forecast: Forecast,
  terms: Terms,
  fixes: [FixId],
  trades: [FixId],
  savers: [FixId],
) {
  proved require terms.budget == forecast.budget and are_savers(forecast, savers)
  proved require are_among(@best, fixes) and are_among(trades, fixes) and are_among(savers, fixes)
  claim are_among(@best, fixes) and @reached == forecast.exact_reach(@best)
  claim standing(forecast, terms.options, @best) <= standing(forecast, terms.options, old @best)

  spec first = @best
  most = @best + savers
  goals = goals_of(forecast, most)
  proof more_do_as_well(forecast, first, most, savers)
  for fix in fixes.reversed() {
    invariant are_among(@best, fixes) and does_as_well(forecast, @best, first)
    invariant price(terms.options, @best) <= price(terms.options, first)

    if @best.has(fix) { continue }
    held = trades.filter(it => @best.has(it))
    current = savers.filter(it => @best.has(it))
    _ = @search_savers(terms, goals, held + [fix], current)
  }

  @reached = forecast.reached(@best)
}

pub fn trades_and_savers(forecast: Forecast, fixes: [FixId]) -> (List<FixId>, List<FixId>) {
  claim every fix: FixId { fixes.has(fix) == (result.0.has(fix) or result.1.has(fix)) }
  claim are_savers(forecast, result.1)

  trades = fixes.filter(fix => forecast.adds_time(fix))
  (trades, fixes.filter(fix => not trades.has(fix)))
}

// As `timing_cannot_crash`, for the search's own two ways of timing a scene.
pub fn search_timing_cannot_crash(
  board: Board,
  side: Side,
  budget: Int,
  fewest: [FixId],
  most: [FixId],
) {
  proved require is_of_proved_size(board) and are_among(fewest, most)
  claim never panics

  for scene in Forecast(board).scenes {
    prove scene.work.size <= frame.max_timed
    prove every it in scene.work { it.effects.size <= frame.max_timed }
    proof frame.costs_are_small(scene.work, side, fewest, most)
    proof frame.costs_are_small(scene.work, :logic, fewest, most)
    proof frame.costs_are_small(scene.work, :drawing, fewest, most)
    _ = (Goal(scene.work, side).time(most), fits_at_best(scene.work, budget, fewest, most))
  }
}

// Whether a list has all the fixes that are `taken`, and otherwise only some that are `open`.
pub spec fn lies_between(fixes: [FixId], taken: [FixId], open: [FixId]) -> Bool {
  are_among(taken, fixes) and every fix in fixes { taken.has(fix) or open.has(fix) }
}

pub proof fn more_fixes_cost_more(options: Options, fewer: [FixId], more: [FixId]) {
  claim if are_among(fewer, more) { price(options, fewer) <= price(options, more) }
}

// Whether the fixes add no time in any scene.
pub spec fn are_savers(forecast: Forecast, fixes: [FixId]) -> Bool {
  every fix in fixes { not forecast.adds_time(fix) }
}

pub proof fn more_do_as_well(forecast: Forecast, fewer: [FixId], more: [FixId], savers: [FixId]) {
  require are_savers(forecast, savers) and lies_between(more, fewer, savers)
  claim does_as_well(forecast, more, fewer)

  prove every scene in forecast.scenes { scene.exact_time(more) <= scene.exact_time(fewer) } by {
    frame.more_fixes_never_hurt(scene.work, fewer, more)
  }
}

// A list that reaches all of another's scenes reaches more of them, unless they're the same ones.
pub proof fn reaches_as_many(forecast: Forecast, fixes: [FixId], others: [FixId]) {
  require does_as_well(forecast, fixes, others)
  claim forecast.exact_reach(fixes) >= forecast.exact_reach(others)
  claim (forecast.exact_reach(fixes) == forecast.exact_reach(others))
    == does_as_well(forecast, others, fixes)
}

// The order of a list doesn't matter.
pub proof fn same_fixes_same_standing(
  forecast: Forecast,
  options: Options,
  fixes: [FixId],
  others: [FixId],
) {
  require are_among(fixes, others) and are_among(others, fixes)
  claim standing(forecast, options, fixes) == standing(forecast, options, others)
  claim does_as_well(forecast, fixes, others) and does_as_well(forecast, others, fixes)

  more_do_as_well(forecast, fixes, others, [])
  more_do_as_well(forecast, others, fixes, [])
  more_fixes_cost_more(options, fixes, others)
}
