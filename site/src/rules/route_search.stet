// Looks for the best list of fixes for a route. It takes or leaves one fix at a time, and turns
// back as soon as what's left can't reach the scenes, or can't beat the best list so far.
//
// It decides first on the trades. More savers never hurt, so it's then known which scenes can be
// reached. route.stet lists all the stages.
import ./board { Board }
import ./fix { Days, Loss }
import ./forecast { Forecast, Load, is_of_proved_size }
import ./frame { FixId, Side, Work, adds_time, exact_side, exact_time, best_time, fits_at_best }

part route_trades

// With this many fixes to choose from, or fewer, the search never gives up.
const always_searched = 12

// Effort is counted, not timed, so that a board always gives the same route. This much takes a
// browser about half a second.
pub const usual_effort = 1_000_000_000

// A fix that a route may use.
pub data Option { fix: FixId, loss: Loss, days: Days }

// A Map has no more fixes than this, so their days can't overflow when they're added up.
pub type Options = List<Option> where it.size < 1 << 32

pub fn price(options: Options, fixes: [FixId]) -> (Int, Int, Int, Int) {
  claim never panics

  (
    options.count(it => it.loss == :obvious and fixes.has(it.fix)),
    options.count(it => it.loss == :slight and fixes.has(it.fix)),
    options.sum(it => if fixes.has(it.fix) { it.days.units } else { 0 }),
    options.count(it => fixes.has(it.fix)),
  )
}

// Routes are compared by this, and the least is the best.
pub spec fn standing(
  forecast: Forecast,
  options: Options,
  fixes: [FixId],
) -> (Int, (Int, Int, Int, Int)) {
  (-forecast.exact_reach(fixes), price(options, fixes))
}

// Whether `fixes` bring up every scene that the `others` would.
pub spec fn does_as_well(forecast: Forecast, fixes: [FixId], others: [FixId]) -> Bool {
  every scene in forecast.scenes {
    if scene.exact_time(others) <= forecast.budget { scene.exact_time(fixes) <= forecast.budget }
  }
}

pub spec fn are_among(fixes: [FixId], others: [FixId]) -> Bool {
  every fix in fixes { others.has(fix) }
}

// `is_best` is false if the search gave up.
pub data Found { fixes: List<FixId>, is_best: Bool }

// Improves on `first`. It's quickest if the options that cost most come first.
pub fn search(forecast: Forecast, options: Options, first: [FixId], effort: Int) -> Found {
  spec all = options.map(it => it.fix)
  proved require are_among(first, all)

  claim are_among(result.fixes, all)
  claim standing(forecast, options, result.fixes) <= standing(forecast, options, first)
  claim if options.size <= 12 { result.is_best }
  claim if result.is_best {
    every rival: List<FixId> {
      if are_among(rival, all) {
        standing(forecast, options, result.fixes) <= standing(forecast, options, rival)
      }
    }
  }

  fixes = options.map(it => it.fix)
  (trades, savers) = trades_and_savers(forecast, fixes)
  terms = Terms { options, budget: forecast.budget }
  var progress = Progress { best: first, reached: forecast.reached(first), effort_left: effort }
  progress.try_replacing_savers(forecast, terms, fixes, trades, savers)

  hopes = forecast.scenes.map(scene => Hope { work: scene.work })
  prove every rival: List<FixId> {
    forecast.exact_reach(rival) == count_met(hopes, forecast.budget, rival)
  }

  is_best = progress.search_trades(forecast, terms, hopes, [], trades, savers)
  Found { fixes: progress.best, is_best }
}

// On a large board, the full search never gets back to its first choices. So it begins by seeing
// which of the route's savers each other fix could replace.
fn Progress.try_replacing_savers(
  edit self,
  forecast: Forecast,
  terms: Terms,
  fixes: [FixId],
  trades: [FixId],
  savers: [FixId],
) {
  proved require terms.budget == forecast.budget and are_savers(forecast, savers)
  proved require are_among(@best, fixes) and are_among(trades, fixes) and are_among(savers, fixes)
  claim are_among(@best, fixes) and @reached == forecast.exact_reach(@best)
  claim standing(forecast, terms.options, @best) <= standing(forecast, terms.options, old @best)

  spec first = @best
  most = @best + savers
  goals = goals_of(forecast, most)
  proof more_do_as_well(forecast, first, most, savers)
  for fix in fixes.reversed() {
    invariant are_among(@best, fixes) and does_as_well(forecast, @best, first)
    invariant price(terms.options, @best) <= price(terms.options, first)

    if @best.has(fix) { continue }
    held = trades.filter(it => @best.has(it))
    current = savers.filter(it => @best.has(it))
    _ = @search_savers(terms, goals, held + [fix], current)
  }

  @reached = forecast.reached(@best)
}

pub fn trades_and_savers(forecast: Forecast, fixes: [FixId]) -> (List<FixId>, List<FixId>) {
  claim every fix: FixId { fixes.has(fix) == (result.0.has(fix) or result.1.has(fix)) }
  claim are_savers(forecast, result.1)

  trades = fixes.filter(fix => forecast.adds_time(fix))
  (trades, fixes.filter(fix => not trades.has(fix)))
}

// The effort of timing every scene once.
pub fn effort_of_timing(forecast: Forecast, tried: [FixId]) -> Int {
  effort_of(forecast.scenes.sum(scene => scene.work.sum(it => it.effects.size + 3)), tried)
}

// One side of a scene, which has to fit in the budget. `size` is the steps that it takes to time.
data Goal { work: [Work], side: Side, size: Int }

fn Goal.new(work: [Work], side: Side) -> Goal {
  Goal { work, side, size: work.sum(it => if it.side == side { it.effects.size + 2 } else { 1 }) }
}

spec fn Goal.exact_time(self, tried: [FixId]) -> Int { exact_side(@work, @side, tried) }

fn Goal.time(self, tried: [FixId]) -> Int {
  claim result == @exact_time(tried)

  @work.sum(it => it.time_on(@side, tried))
}

// As `timing_cannot_crash`, for the search's own two ways of timing a scene.
pub fn search_timing_cannot_crash(
  board: Board,
  side: Side,
  budget: Int,
  fewest: [FixId],
  most: [FixId],
) {
  proved require is_of_proved_size(board) and are_among(fewest, most)
  claim never panics

  for scene in Forecast(board).scenes {
    prove scene.work.size <= frame.max_timed
    prove every it in scene.work { it.effects.size <= frame.max_timed }
    proof frame.costs_are_small(scene.work, side, fewest, most)
    proof frame.costs_are_small(scene.work, :logic, fewest, most)
    proof frame.costs_are_small(scene.work, :drawing, fewest, most)
    _ = (Goal(scene.work, side).time(most), fits_at_best(scene.work, budget, fewest, most))
  }
}

fn Goal.is_cut_by(self, fix: FixId) -> Bool {
  @work.any(it => it.side == @side and it.time > 0 and it.effects.any(effect => effect.fix == fix))
}

spec fn meets(goals: [Goal], budget: Int, fixes: [FixId]) -> Bool {
  every goal in goals { goal.exact_time(fixes) <= budget }
}

// Both sides of every scene that the fixes can reach. The tightest come first, since they're the
// likeliest to rule a list out.
fn goals_of(forecast: Forecast, fixes: [FixId]) -> List<Goal> {
  claim every tried: List<FixId> {
    meets(result, forecast.budget, tried) == does_as_well(forecast, tried, fixes)
  }

  claim every goal in result {
    any scene in forecast.scenes { identical(goal.work, scene.work) }
  }

  var goals = List<Goal>()
  for at, scene in forecast.scenes {
    invariant every tried: List<FixId> {
      meets(goals, forecast.budget, tried) == every done in forecast.scenes[..at] {
        if done.exact_time(fixes) <= forecast.budget { done.exact_time(tried) <= forecast.budget }
      }
    }

    if scene.time(fixes) <= forecast.budget {
      goals.push(Goal(scene.work, :logic))
      goals.push(Goal(scene.work, :drawing))
    }
  }

  goals.sorted_by(goal => -goal.time(fixes))
}

data Terms { options: Options, budget: Int }

// The best list so far, and how many scenes it has on target. The search among savers goes only by
// its goals, so those who start one keep `reached` true.
data Progress { best: List<FixId>, reached: Int, effort_left: Int }

// Each step looks for a fix among those that are tried, and then does a little arithmetic.
fn effort_of(steps: Int, tried: [FixId]) -> Int { steps * (tried.size + 16) }

// Whether a list has all the fixes that are `taken`, and otherwise only some that are `open`.
pub spec fn lies_between(fixes: [FixId], taken: [FixId], open: [FixId]) -> Bool {
  are_among(taken, fixes) and every fix in fixes { taken.has(fix) or open.has(fix) }
}

// Whether `best` is the list from `before`, or else a better one of those that were tried.
spec fn Terms.keeps_or_lowers_price(
  self,
  best: [FixId],
  before: [FixId],
  goals: [Goal],
  taken: [FixId],
  open: [FixId],
) -> Bool {
  price(@options, best) <= price(@options, before)
    and (identical(best, before) or lies_between(best, taken, open) and meets(goals, @budget, best))
}

// Whether no list between `taken` and `open` meets the goals for less.
spec fn Terms.is_cheapest_for_goals(
  self,
  best: [FixId],
  goals: [Goal],
  taken: [FixId],
  open: [FixId],
) -> Bool {
  every rival: List<FixId> {
    if lies_between(rival, taken, open) and meets(goals, @budget, rival) {
      price(@options, best) <= price(@options, rival)
    }
  }
}

// Tries the `taken` fixes with every choice of the `open` ones, which are savers. Returns false if
// it gave up.
fn Progress.search_savers(edit self, terms: Terms, goals: [Goal], taken: [FixId], open: [FixId]) -> Bool {
  proved require add_no_time_to_goals(goals, open)
  claim terms.keeps_or_lowers_price(@best, old @best, goals, taken, open) and @reached == old @reached
  claim if result { terms.is_cheapest_for_goals(@best, goals, taken, open) }
  claim result or terms.options.size > always_searched

  prove every more: List<FixId> {
    if lies_between(more, taken, open) {
      price(terms.options, taken) <= price(terms.options, more)
        and every goal in goals { goal.exact_time(more) <= goal.exact_time(taken) }
    }
  } by {
    more_fixes_cost_more(terms.options, taken, more)
    more_fixes_save_more(goals, taken, more, open)
  }

  if price(terms.options, taken) >= price(terms.options, @best) { return true }

  @effort_left -= effort_of(goals.sum(goal => goal.size) + 2 * terms.options.size, taken)
  unmet = goals.filter(goal => goal.time(taken) > terms.budget)
  prove every more: List<FixId> {
    if lies_between(more, taken, open) {
      meets(unmet, terms.budget, more) == meets(goals, terms.budget, more)
    }
  }

  if not unmet.is_empty() { return @branch_on_a_saver(terms, unmet, taken, open) }

  @best = taken
  true
}

// Goes on from `search_savers`, with the goals that the `taken` fixes don't meet.
fn Progress.branch_on_a_saver(edit self, terms: Terms, goals: [Goal], taken: [FixId], open: [FixId]) -> Bool {
  proved require add_no_time_to_goals(goals, open)
  claim terms.keeps_or_lowers_price(@best, old @best, goals, taken, open) and @reached == old @reached
  claim if result { terms.is_cheapest_for_goals(@best, goals, taken, open) }
  claim result or terms.options.size > always_searched

  if @effort_left < 0 and terms.options.size > always_searched { return false }

  left = affordable(terms.options, @best, taken, open)
  @effort_left -= effort_of((open.size - left.size + 2) * terms.options.size, @best)

  most = taken + left
  prove every fewer: List<FixId> {
    if lies_between(fewer, taken, left) {
      every goal in goals { goal.exact_time(most) <= goal.exact_time(fewer) }
    }
  } by {
    more_fixes_save_more(goals, fewer, most, open)
  }

  missed = goals.find_where(goal => goal.time(most) > terms.budget)
  timed = if missed is some(at) { at + 1 } else { goals.size }
  @effort_left -= effort_of(goals[..timed].sum(goal => goal.size), most)
  if missed is not none { return true }

  (next, rest) = pick(goals, left)
  more = taken + [next]
  prove open.has(next) and are_among(rest, open)
  @branch_on_a_saver(terms, goals, taken, rest) and @search_savers(terms, goals, more, rest)
}

// Drops open fixes from the front, for as long as each would cost too much to beat `best`.
fn affordable(options: Options, best: [FixId], taken: [FixId], open: [FixId]) -> List<FixId> {
  claim are_among(result, open)
  claim every rival: List<FixId> {
    if lies_between(rival, taken, open) and price(options, rival) < price(options, best) {
      lies_between(rival, taken, result)
    }
  }

  to_beat = price(options, best)
  for at, fix in open {
    invariant every rival: List<FixId> {
      if are_among(taken, rival) and price(options, rival) < to_beat {
        every dear in open[..at] { not rival.has(dear) }
      }
    }

    more = taken + [fix]
    if price(options, more) < to_beat { return open[at..] }
    prove every rival: List<FixId> {
      if are_among(more, rival) { price(options, rival) >= to_beat }
    } by {
      more_fixes_cost_more(options, more, rival)
    }
  }

  []
}

// The first fix that cuts one of the goals, and the others. Those that it passed over go last.
fn pick(goals: [Goal], open: [FixId]) -> (FixId, List<FixId>) {
  claim every fix: FixId { open.has(fix) == (fix == result.0 or result.1.has(fix)) }

  at = open.find_where(fix => goals.any(goal => goal.is_cut_by(fix)))
    else panic("a goal was met by fixes that don't cut it")
  (open[at], open[at + 1..] + open[..at])
}

pub proof fn more_fixes_cost_more(options: Options, fewer: [FixId], more: [FixId]) {
  claim if are_among(fewer, more) { price(options, fewer) <= price(options, more) }
}

spec fn add_no_time_to_goals(goals: [Goal], fixes: [FixId]) -> Bool {
  every goal in goals {
    every fix in fixes { not adds_time(goal.work, fix) }
  }
}

proof fn more_fixes_save_more(goals: [Goal], fewer: [FixId], more: [FixId], open: [FixId]) {
  require add_no_time_to_goals(goals, open) and lies_between(more, fewer, open)
  claim every goal in goals { goal.exact_time(more) <= goal.exact_time(fewer) }

  prove every goal in goals { goal.exact_time(more) <= goal.exact_time(fewer) } by {
    frame.more_fixes_never_hurt(goal.work, fewer, more)
  }
}

// Whether the fixes add no time in any scene.
pub spec fn are_savers(forecast: Forecast, fixes: [FixId]) -> Bool {
  every fix in fixes { not forecast.adds_time(fix) }
}

pub proof fn more_do_as_well(forecast: Forecast, fewer: [FixId], more: [FixId], savers: [FixId]) {
  require are_savers(forecast, savers) and lies_between(more, fewer, savers)
  claim does_as_well(forecast, more, fewer)

  prove every scene in forecast.scenes { scene.exact_time(more) <= scene.exact_time(fewer) } by {
    frame.more_fixes_never_hurt(scene.work, fewer, more)
  }
}

// A list that reaches all of another's scenes reaches more of them, unless they're the same ones.
pub proof fn reaches_as_many(forecast: Forecast, fixes: [FixId], others: [FixId]) {
  require does_as_well(forecast, fixes, others)
  claim forecast.exact_reach(fixes) >= forecast.exact_reach(others)
  claim (forecast.exact_reach(fixes) == forecast.exact_reach(others))
    == does_as_well(forecast, others, fixes)
}

// The order of a list doesn't matter.
pub proof fn same_fixes_same_standing(
  forecast: Forecast,
  options: Options,
  fixes: [FixId],
  others: [FixId],
) {
  require are_among(fixes, others) and are_among(others, fixes)
  claim standing(forecast, options, fixes) == standing(forecast, options, others)
  claim does_as_well(forecast, fixes, others) and does_as_well(forecast, others, fixes)

  more_do_as_well(forecast, fixes, others, [])
  more_do_as_well(forecast, others, fixes, [])
  more_fixes_cost_more(options, fixes, others)
}
