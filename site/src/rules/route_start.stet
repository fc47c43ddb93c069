// Quick ways to a good list of fixes, for a route's search to begin from and to end with.
import ./forecast { Forecast }
import ./frame { FixId }
import ./route_search {
  Options, are_among, effort_of_timing, price, scouts_share, standing, trades_and_savers,
}

pub spec fn without(fixes: [FixId], fix: FixId) -> [FixId] { fixes.filter(other => other != fix) }

// Starts with every candidate, and lets go of each that leaves as many scenes on target. Adding the
// best fix each time wouldn't do, since that never picks the fixes that only help together.
pub fn essentials(forecast: Forecast, candidates: [FixId]) -> List<FixId> {
  claim are_among(result, candidates)
  claim forecast.exact_reach(result) >= forecast.exact_reach(candidates)
  claim every fix in result {
    forecast.exact_reach(without(result, fix)) < forecast.exact_reach(result)
  }

  var kept: List<FixId> = candidates, reached = forecast.reached(candidates)
  for at, fix in candidates {
    invariant are_among(kept, candidates)
      and reached == forecast.exact_reach(kept)
      and reached >= forecast.exact_reach(candidates)
    invariant kept.size < candidates.size
      or identical(kept[..], candidates) and every done in candidates[..at] {
        forecast.exact_reach(without(candidates, done)) < reached
      }

    fewer = kept.filter(other => other != fix)
    if reached_unless_below(forecast, fewer, reached) is some(count) {
      (kept, reached) = (fewer, count)
    }
  }

  // A fix may have been needed only to make up for one that went later.
  if kept.size < candidates.size { essentials(forecast, kept) } else { kept }
}

// This stops as soon as too many scenes are slow.
fn reached_unless_below(forecast: Forecast, fixes: [FixId], least: Int) -> Int? {
  proved require least <= forecast.scenes.size
  claim if forecast.exact_reach(fixes) < least {
    result is none
  } else {
    result == forecast.exact_reach(fixes)
  }

  var most: Int = forecast.scenes.size
  for at, scene in forecast.scenes {
    invariant most
        == forecast.scenes.size
          - at
          + forecast.scenes[..at].count(it => it.exact_time(fixes) <= forecast.budget)
      and most >= least

    if scene.time(fixes) > forecast.budget { most -= 1 }
    if most < least { return none }
  }

  most
}

// The best of doing nothing, doing everything that's needed, and whatever a scout finds.
pub fn first_route(forecast: Forecast, options: Options, edit effort: Int) -> List<FixId> {
  spec all = options.map(it => it.fix)
  claim are_among(result, all)
  claim standing(forecast, options, result) <= standing(forecast, options, [])
  claim standing(forecast, options, result)
    <= standing(forecast, options, essentials(forecast, all))

  fixes = options.map(it => it.fix)
  var best = essentials(forecast, fixes)
  if forecast.reached(best) < forecast.reached_at_best([], fixes) {
    (trades, savers) = trades_and_savers(forecast, fixes)
    chosen = scout(forecast, trades, savers, edit effort)
    scouted = essentials(forecast, fixes.filter(fix => chosen.has(fix)))
    best = better_of(forecast, options, best, scouted)
  }

  better_of(forecast, options, best, [])
}

// A tie goes to the first.
fn better_of(forecast: Forecast, options: Options, first: [FixId], second: [FixId]) -> List<FixId> {
  claim result == first or result == second
  claim standing(forecast, options, result) <= standing(forecast, options, first)
  claim standing(forecast, options, result) <= standing(forecast, options, second)

  is_beaten = (-forecast.reached(second), price(options, second))
    < (-forecast.reached(first), price(options, first))
  if is_beaten { second } else { first }
}

// Looks for the trades that reach the most scenes along with all the savers, whatever they cost.
fn scout(forecast: Forecast, trades: [FixId], savers: [FixId], edit effort: Int) -> List<FixId> {
  each_timing = max(effort_of_timing(forecast, trades + savers), 1)
  timings = scouts_share(effort) / each_timing
  var seen = Scouting { best: savers, reached: forecast.reached(savers), timings_left: timings }
  seen.climb(forecast, trades, savers)
  seen.climb(forecast, trades, trades + savers)
  seen.try_all(forecast, [], trades, savers)
  effort -= (timings - seen.timings_left) * each_timing
  seen.best
}

data Scouting { best: List<FixId>, reached: Int, timings_left: Int }

fn Scouting.note(edit self, forecast: Forecast, fixes: [FixId]) {
  reached = forecast.reached(fixes)
  if reached > @reached { (@best, @reached) = (fixes, reached) }
}

// Takes or drops one trade at a time, for as long as that gets nearer to the target.
fn Scouting.climb(edit self, forecast: Forecast, trades: [FixId], start: [FixId]) {
  var fixes: List<FixId> = start, to_gain = forecast.still_to_gain(start)
  for trade in trades {
    if @timings_left <= 0 { break }
    @timings_left -= 1
    other = if fixes.has(trade) { fixes.filter(it => it != trade) } else { fixes + [trade] }
    other_to_gain = forecast.still_to_gain(other)
    if other_to_gain < to_gain { (fixes, to_gain) = (other, other_to_gain) }
  }

  if fixes == start { @note(forecast, fixes) } else { @climb(forecast, trades, fixes) }
}

// A climb misses the trades that only help together. With few enough trades, this finds them.
fn Scouting.try_all(
  edit self,
  forecast: Forecast,
  taken: [FixId],
  trades: [FixId],
  savers: [FixId],
) {
  if @timings_left <= 0 { return }
  @timings_left -= 1
  if forecast.reached_at_best(taken, taken + trades + savers) <= @reached { return }
  next = trades.first() else return @note(forecast, taken + savers)
  @try_all(forecast, taken + [next], trades[1..], savers)
  @try_all(forecast, taken, trades[1..], savers)
}
