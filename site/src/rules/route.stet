// A suggested list of fixes that brings up every scene that can be brought up. It has nothing to
// spare, and it's the best such list unless the search gave up.
import ./fix { Loss, SceneId, Tenths }
import ./forecast { Forecast, Load }
import ./frame { CostId, FixId, Side }
import ./ranking { Ranked }
import ./route_search {
  Option, Options, are_among, does_as_well, more_fixes_cost_more, price, search, usual_effort,
}

pub data Step {
  key fix: FixId,
  // The days are counted as if the steps were done one after another.
  starts: Tenths,
  ends: Tenths,
  gained: List<SceneId>,
  on_target: List<SceneId>,
}

// A side that would still be too slow with every fix that's allowed.
pub data Shortfall { scene: SceneId, side: Side, over: Int, largest: CostId, largest_time: Int }

pub data Route { steps: List<Step>, shortfalls: List<Shortfall>, is_best: Bool }

pub fn Route.fixes(self) -> List<FixId> { @steps.map(step => step.fix) }

spec fn without(fixes: [FixId], fix: FixId) -> [FixId] { fixes.filter(other => other != fix) }

// The fixes that hurt the picture most are the first to be let go, and then the longest jobs.
fn options_of(ranking: [Ranked], most_loss: Loss) -> Options {
  spec allowed = ranking.filter(it => Int(it.fix.loss) <= Int(most_loss))
  claim is_permutation(result, allowed.map(it => Option {
    fix: it.id,
    loss: it.fix.loss,
    days: it.fix.days,
  }))

  options = ranking
    .filter(it => Int(it.fix.loss) <= Int(most_loss))
    .map(it => Option { fix: it.id, loss: it.fix.loss, days: it.fix.days })
  options.sorted_by(it => (Int(it.loss), it.days)).reversed()
}

pub fn plan_route(
  forecast: Forecast,
  ranking: [Ranked],
  most_loss: Loss,
  effort: Int = usual_effort,
) -> Route {
  spec permitted = ranking.filter(it => Int(it.fix.loss) <= Int(most_loss)).map(it => it.id)

  // A route keeps to the visual loss that's allowed, reaches all that it could, and needs each
  // step.
  claim every fix in result.fixes() { permitted.has(fix) }
  claim does_as_well(forecast, result.fixes(), permitted)
  claim every fix in result.fixes() {
    not does_as_well(forecast, without(result.fixes(), fix), permitted)
  }

  // Unless it says otherwise, there's no better one. It never gives up on 12 fixes or fewer.
  spec offered = options_of(ranking, most_loss)
  claim if permitted.size <= 12 { result.is_best }
  claim if result.is_best {
    every rival: List<FixId> {
      if are_among(rival, permitted) and does_as_well(forecast, rival, permitted) {
        price(offered, result.fixes()) <= price(offered, rival)
      }
    }
  }

  // Even if it gives up, it's no worse than letting go of one fix at a time.
  claim price(offered, result.fixes())
    <= price(offered, essentials(forecast, offered.map(it => it.fix)))

  options = options_of(ranking, most_loss)
  candidates = options.map(it => it.fix)
  found = search(forecast, options, essentials(forecast, candidates), effort)

  // A search that gave up may have left a fix to spare.
  needed = essentials(forecast, found.fixes)
  steps = put_in_order(forecast, ranking.filter(it => needed.has(it.id)))

  spec fixes = steps.map(step => step.fix)
  prove every fix in permitted { candidates.has(fix) }
  prove every fix in candidates { permitted.has(fix) }
  prove every fix in needed { ranking.any(it => it.id == fix) }
  prove every it in ranking {
    if needed.has(it.id) { ranking.filter(other => needed.has(other.id)).has(it) }
  }

  prove every it in ranking {
    if needed.has(it.id) { fixes.has(it.id) }
  }

  prove every fix in needed { fixes.has(fix) }
  prove every fix in fixes { needed.has(fix) }
  proof more_do_as_well(forecast, permitted, candidates)
  proof more_do_as_well(forecast, candidates, permitted)
  proof more_do_as_well(forecast, found.fixes, candidates)
  proof more_do_as_well(forecast, needed, fixes)
  proof more_fixes_cost_more(options, fixes, found.fixes)
  prove every fix in fixes { not does_as_well(forecast, without(fixes, fix), permitted) } by {
    more_do_as_well(forecast, without(fixes, fix), without(needed, fix))
  }

  Route {
    steps,
    shortfalls: forecast.scenes.flat_map(scene => shortfalls(forecast.budget, scene, candidates)),
    is_best: found.is_best,
  }
}

proof fn more_do_as_well(forecast: Forecast, fewer: [FixId], more: [FixId]) {
  require every fix in fewer { more.has(fix) }
  claim does_as_well(forecast, more, fewer)

  prove every scene in forecast.scenes { scene.time(more) <= scene.time(fewer) } by {
    frame.more_fixes_never_hurt(scene.work, fewer, more)
  }
}

// Starts with every candidate, and lets go of each that no scene would miss. Adding the best fix
// each time wouldn't do, since that never picks the fixes that only help together.
fn essentials(forecast: Forecast, candidates: [FixId]) -> List<FixId> {
  claim every fix in result { candidates.has(fix) }
  claim does_as_well(forecast, result, candidates)
  claim every fix in result { not does_as_well(forecast, without(result, fix), candidates) }

  reachable = forecast.scenes.filter(scene => scene.time(candidates) <= forecast.budget)
  var kept: List<FixId> = candidates
  for at, fix in candidates {
    invariant every done in candidates[..at] {
      if kept.has(done) { not does_as_well(forecast, without(kept, done), candidates) }
    }

    fewer = kept.filter(other => other != fix)
    prove every done in candidates[..at] {
      does_as_well(forecast, without(kept, done), without(fewer, done))
    } by {
      more_do_as_well(forecast, without(fewer, done), without(kept, done))
    }

    if reachable.all(scene => scene.time(fewer) <= forecast.budget) { kept = fewer }
  }

  kept
}

// Each step is the fix that's worth most once the earlier ones are done.
fn put_in_order(forecast: Forecast, take waiting: List<Ranked>) -> List<Step> {
  claim every fix: FixId {
    result.map(step => step.fix).has(fix) == (old waiting).any(it => it.id == fix)
  }

  var steps = List<Step>(), done = List<FixId>(), day: Tenths = 0
  var left = copy forecast
  while waiting.min_by(it => still_to_gain(left, it.id)) is some(best) {
    invariant every fix: FixId {
      (steps.any(step => step.fix == fix) or waiting.any(it => it.id == fix))
        == (old waiting).any(it => it.id == fix)
    }

    (fix, ends) = (best.id, day + best.fix.days)
    before = forecast.on_target(done)
    done.push(fix)
    on_target = forecast.on_target(done)
    gained = on_target.filter(scene => not before.has(scene))
    steps.push(Step { fix, starts: day, ends, gained, on_target })
    day = ends
    count_as_done(edit left, fix)
    waiting.retain(it => it.id != fix)
  }

  steps
}

// How many scenes would be slow after this fix, and by how much in all.
fn still_to_gain(left: Forecast, next: FixId) -> (Int, Int) {
  overruns = left.scenes.map(scene => left.overrun(scene, [next]))
  (overruns.count(over => over > 0), overruns.sum())
}

// Marking a fix as merged is much quicker than looking for it among those tried, at every effect.
fn count_as_done(edit left: Forecast, fix: FixId) {
  for edit scene in left.scenes {
    for edit work in scene.work {
      for edit effect in work.effects {
        if effect.fix == fix { effect.is_merged = true }
      }
    }
  }
}

fn shortfalls(budget: Int, scene: Load, tried: [FixId]) -> List<Shortfall> {
  frame = scene.frame(tried)
  Side.all.filter(side => frame.on(side) > budget).filter_map(side => {
    largest = try scene.work.filter(it => it.side == side).max_by(it => it.time_with(tried))
    over = frame.on(side) - budget
    Shortfall {
      scene: scene.id,
      side,
      over,
      largest: largest.cost,
      largest_time: largest.time_with(tried),
    }
  })
}
