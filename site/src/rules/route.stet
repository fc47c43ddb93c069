// A suggested list of fixes that ends with as many scenes on target as there can be. It has nothing
// to spare, and it's the best such list unless the search gave up.
import ./fix { Loss, SceneId, Tenths }
import ./forecast { Forecast, Load }
import ./frame { CostId, FixId, Side, adds_time }
import ./ranking { Ranked }
import ./route_search {
  Option, Options, are_among, does_as_well, more_fixes_cost_more, price, search, standing,
  usual_effort,
}
import ./route_start { essentials, first_route, without }

pub data Step {
  key fix: FixId,
  // The days are counted as if the steps were done one after another.
  starts: Tenths,
  ends: Tenths,
  gained: List<SceneId>,
  lost: List<SceneId>,
  on_target: List<SceneId>,
}

// A side of a scene that the route leaves slow. If the scene is out of reach, no list of the
// allowed fixes would do, and these figures are with all of them. Otherwise they're with the route.
pub data Shortfall {
  scene: SceneId,
  is_out_of_reach: Bool,
  side: Side,
  over: Int,
  largest: CostId,
  largest_time: Int,
}

pub data Route { steps: List<Step>, shortfalls: List<Shortfall>, is_best: Bool }

pub fn Route.fixes(self) -> List<FixId> { @steps.map(step => step.fix) }

// The fixes that hurt the picture most are the first to be let go, and then the longest jobs.
fn options_of(ranking: [Ranked], most_loss: Loss) -> Options {
  spec allowed = ranking.filter(it => Int(it.fix.loss) <= Int(most_loss))
  claim is_permutation(result, allowed.map(it => Option {
    fix: it.id,
    loss: it.fix.loss,
    days: it.fix.days,
  }))

  options = ranking
    .filter(it => Int(it.fix.loss) <= Int(most_loss))
    .map(it => Option { fix: it.id, loss: it.fix.loss, days: it.fix.days })
  options.sorted_by(it => (Int(it.loss), it.days)).reversed()
}

pub fn plan_route(
  forecast: Forecast,
  ranking: [Ranked],
  most_loss: Loss,
  effort: Int = usual_effort,
) -> Route {
  spec permitted = ranking.filter(it => Int(it.fix.loss) <= Int(most_loss)).map(it => it.id)

  // A route keeps to the visual loss that's allowed, and needs each step.
  spec reached = forecast.reached(result.fixes())
  claim every fix in result.fixes() { permitted.has(fix) }
  claim every fix in result.fixes() { forecast.reached(without(result.fixes(), fix)) < reached }

  // Unless it says otherwise, there's no better one. It never gives up on 12 fixes or fewer.
  spec offered = options_of(ranking, most_loss)
  claim if permitted.size <= 12 { result.is_best }
  claim if result.is_best {
    every rival: List<FixId> {
      if are_among(rival, permitted) {
        standing(forecast, offered, result.fixes()) <= standing(forecast, offered, rival)
      }
    }
  }

  // Even if it gives up, it's no worse than doing nothing, doing everything, or letting go of one
  // fix at a time.
  spec trimmed = essentials(forecast, offered.map(it => it.fix))
  claim reached >= forecast.reached([]) and reached >= forecast.reached(permitted)
  claim standing(forecast, offered, result.fixes()) <= standing(forecast, offered, trimmed)

  // If no time is added, it reaches every scene that it could.
  claim if every fix in permitted { not forecast.adds_time(fix) } {
    does_as_well(forecast, result.fixes(), permitted)
      and price(offered, result.fixes()) <= price(offered, trimmed)
  }

  options = options_of(ranking, most_loss)
  candidates = options.map(it => it.fix)
  var effort_left = effort
  first = first_route(forecast, options, edit effort_left)
  found = search(forecast, options, first, effort_left)

  // A search that gave up may have left a fix to spare.
  needed = essentials(forecast, found.fixes)
  steps = put_in_order(forecast, ranking.filter(it => needed.has(it.id)))

  Route {
    steps,
    shortfalls: forecast.scenes.flat_map(
      scene => shortfalls(forecast.budget, scene, needed, candidates)
    ),
    is_best: found.is_best,
  }
}

// Each step is the fix that's worth most once the earlier ones are done.
fn put_in_order(forecast: Forecast, take waiting: List<Ranked>) -> List<Step> {
  claim every fix: FixId {
    result.map(step => step.fix).has(fix) == (old waiting).any(it => it.id == fix)
  }

  var steps = List<Step>(), done = List<FixId>(), day: Tenths = 0
  var left = copy forecast
  while waiting.min_by(it => left.still_to_gain([it.id])) is some(best) {
    invariant every fix: FixId {
      (steps.any(step => step.fix == fix) or waiting.any(it => it.id == fix))
        == (old waiting).any(it => it.id == fix)
    }

    (fix, ends) = (best.id, day + best.fix.days)
    before = forecast.on_target(done)
    done.push(fix)
    on_target = forecast.on_target(done)
    gained = on_target.filter(scene => not before.has(scene))
    lost = before.filter(scene => not on_target.has(scene))
    steps.push(Step { fix, starts: day, ends, gained, lost, on_target })
    day = ends
    count_as_done(edit left, fix)
    waiting.retain(it => it.id != fix)
  }

  steps
}

// Marking a fix as merged is much quicker than looking for it among those tried, at every effect.
fn count_as_done(edit left: Forecast, fix: FixId) {
  for edit scene in left.scenes {
    for edit work in scene.work {
      for edit effect in work.effects {
        if effect.fix == fix { effect.is_merged = true }
      }
    }
  }
}

fn shortfalls(budget: Int, scene: Load, route: [FixId], allowed: [FixId]) -> List<Shortfall> {
  if scene.time(route) <= budget { return [] }

  // Doing every fix is a scene's best chance only if none of them adds time there.
  is_out_of_reach =
    scene.time(allowed) > budget and not allowed.any(fix => adds_time(scene.work, fix))
  tried = if is_out_of_reach { allowed } else { route }
  frame = scene.frame(tried)
  Side.all.filter(side => frame.on(side) > budget).filter_map(side => {
    largest = try scene.work.filter(it => it.side == side).max_by(it => it.time_with(tried))
    over = frame.on(side) - budget
    Shortfall {
      scene: scene.id,
      is_out_of_reach,
      side,
      over,
      largest: largest.cost,
      largest_time: largest.time_with(tried),
    }
  })
}
