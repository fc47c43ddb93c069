// A suggested list of fixes that ends with as many scenes on target as there can be. It has nothing
// to spare, and it's the best such list unless the search gave up.
//
// A *trade* is a fix that adds time somewhere, and any other is a *saver*. The stages, in order:
//
// 1. `options_of` lists the allowed fixes, dearest first.
// 2. `first_route` (route_start.stet) finds a good list quickly. It takes the `essentials` of all
//    the fixes, lets a `scout` look for better trades, and compares the result with doing nothing.
// 3. `search` (route_search.stet) improves on that list, until it's done or its effort runs out.
//    a. `try_replacing_savers` sees which of the list's savers each other fix could replace.
//    b. `search_trades` (route_trades.stet) takes or leaves each trade.
//    c. For each choice of trades, `aim_for_reachable_scenes` makes goals of the scenes that the
//       savers could then put on target.
//    d. `search_savers` and `branch_on_a_saver` (route_savers.stet) call each other, taking or
//       leaving each saver, to find the cheapest list that meets those goals. 3a uses them too.
// 4. `essentials` drops any fix that a search which gave up has left to spare.
// 5. `put_in_order` makes the steps, and `all_shortfalls` lists the scenes that are left slow.
//
// route_effort.stet says how stages 2 and 3 count their effort.
import ./fix { Loss, SceneId, Tenths }
import ./forecast { Forecast, Load }
import ./frame { CostId, FixId, Side, adds_time }
import ./ranking { Ranked }
import ./route_search {
  Found, Option, Options, are_among, are_savers, does_as_well, more_do_as_well,
  more_fixes_cost_more, reaches_as_many, same_fixes_same_standing, price, search, standing,
  usual_effort,
}
import ./route_start { essentials, first_route, without }

pub data Step {
  key fix: FixId,
  // The days are counted as if the steps were done one after another.
  starts: Tenths,
  ends: Tenths,
  gained: List<SceneId>,
  lost: List<SceneId>,
  on_target: List<SceneId>,
}

// A side of a scene that the route leaves slow. If the scene is out of reach, no list of the
// allowed fixes would do, and these figures are with all of them. Otherwise they're with the route.
pub data Shortfall {
  scene: SceneId,
  is_out_of_reach: Bool,
  side: Side,
  over: Int,
  largest: CostId,
  largest_time: Int,
}

pub data Route { steps: List<Step>, shortfalls: List<Shortfall>, is_best: Bool }

pub fn Route.fixes(self) -> List<FixId> { @steps.map(step => step.fix) }

// The fixes that hurt the picture most are the first to be let go, and then the longest jobs.
fn options_of(ranking: [Ranked], most_loss: Loss) -> Options {
  spec allowed = ranking.filter(it => Int(it.fix.loss) <= Int(most_loss))
  claim is_permutation(result, allowed.map(it => Option {
    fix: it.id,
    loss: it.fix.loss,
    days: it.fix.days,
  }))

  options = ranking
    .filter(it => Int(it.fix.loss) <= Int(most_loss))
    .map(it => Option { fix: it.id, loss: it.fix.loss, days: it.fix.days })
  options.sorted_by(it => (Int(it.loss), it.days)).reversed()
}

pub fn plan_route(
  forecast: Forecast,
  ranking: [Ranked],
  most_loss: Loss,
  effort: Int = usual_effort,
) -> Route {
  spec permitted = ranking.filter(it => Int(it.fix.loss) <= Int(most_loss)).map(it => it.id)

  // A route keeps to the visual loss that's allowed, and needs each step.
  spec reached = forecast.exact_reach(result.fixes())
  claim every fix in result.fixes() { permitted.has(fix) }
  claim every fix in result.fixes() { forecast.exact_reach(without(result.fixes(), fix)) < reached }

  // Unless it says otherwise, there's no better one. It never gives up on 12 fixes or fewer.
  spec offered = options_of(ranking, most_loss)
  claim if permitted.size <= 12 { result.is_best }
  claim if result.is_best {
    every rival: List<FixId> {
      if are_among(rival, permitted) {
        standing(forecast, offered, result.fixes()) <= standing(forecast, offered, rival)
      }
    }
  }

  // Even if it gives up, it's no worse than doing nothing, doing everything, or letting go of one
  // fix at a time.
  spec trimmed = essentials(forecast, offered.map(it => it.fix))
  claim reached >= forecast.exact_reach([]) and reached >= forecast.exact_reach(permitted)
  claim standing(forecast, offered, result.fixes()) <= standing(forecast, offered, trimmed)

  // If no time is added, it reaches every scene that it could.
  claim if are_savers(forecast, permitted) {
    does_as_well(forecast, result.fixes(), permitted)
      and price(offered, result.fixes()) <= price(offered, trimmed)
  }

  // It names every scene that it loses, and lists each that it leaves slow.
  claim names_its_losses(forecast, result.steps)
  claim every scene in forecast.scenes {
    scene.exact_time(result.fixes()) <= forecast.budget
      or result.shortfalls.any(it => it.scene == scene.id)
  }

  options = options_of(ranking, most_loss)
  candidates = options.map(it => it.fix)
  prove are_among(candidates, permitted) and are_among(permitted, candidates)
  proof same_fixes_same_standing(forecast, options, permitted, candidates)

  found = choose_fixes(forecast, options, effort)
  prove are_among(found.fixes, permitted)
  prove every fix in permitted { ranking.any(it => it.id == fix) }
  steps = steps_for(forecast, ranking, found.fixes)
  fixes = steps.map(step => step.fix)
  proof same_fixes_same_standing(forecast, options, fixes, found.fixes)
  proof same_fixes_none_to_spare(forecast, options, found.fixes, fixes)
  prove forecast.exact_reach(trimmed) >= forecast.exact_reach(permitted)
  prove are_among(fixes, permitted)
  prove every rival: List<FixId> { are_among(rival, permitted) == are_among(rival, candidates) }
  prove if are_savers(forecast, permitted) {
    does_as_well(forecast, fixes, permitted)
      and forecast.exact_reach(fixes) == forecast.exact_reach(trimmed)
  } by {
    more_do_as_well(forecast, fixes, permitted, permitted)
    reaches_as_many(forecast, permitted, fixes)
  }

  Route { steps, shortfalls: all_shortfalls(forecast, fixes, candidates), is_best: found.is_best }
}

spec fn has_none_to_spare(forecast: Forecast, fixes: [FixId]) -> Bool {
  every fix in fixes {
    forecast.exact_reach(without(fixes, fix)) < forecast.exact_reach(fixes)
  }
}

proof fn same_fixes_none_to_spare(
  forecast: Forecast,
  options: Options,
  fixes: [FixId],
  others: [FixId],
) {
  require are_among(fixes, others)
    and are_among(others, fixes)
    and has_none_to_spare(forecast, fixes)
  claim has_none_to_spare(forecast, others)

  same_fixes_same_standing(forecast, options, fixes, others)
  prove every fix in others {
    forecast.exact_reach(without(others, fix)) == forecast.exact_reach(without(fixes, fix))
  } by {
    same_fixes_same_standing(forecast, options, without(fixes, fix), without(others, fix))
  }
}

fn choose_fixes(forecast: Forecast, options: Options, effort: Int) -> Found {
  spec all = options.map(it => it.fix)
  spec chosen = standing(forecast, options, result.fixes)
  claim are_among(result.fixes, all) and has_none_to_spare(forecast, result.fixes)
  claim chosen <= standing(forecast, options, [])
  claim chosen <= standing(forecast, options, essentials(forecast, all))
  claim if options.size <= 12 { result.is_best }
  claim if result.is_best {
    every rival: List<FixId> {
      not are_among(rival, all) or chosen <= standing(forecast, options, rival)
    }
  }

  var effort_left = effort
  first = first_route(forecast, options, edit effort_left)
  found = search(forecast, options, first, effort_left)

  // A search that gave up may have left a fix to spare.
  needed = essentials(forecast, found.fixes)
  proof more_fixes_cost_more(options, needed, found.fixes)
  Found { fixes: needed, is_best: found.is_best }
}

fn steps_for(forecast: Forecast, ranking: [Ranked], fixes: [FixId]) -> List<Step> {
  proved require every fix in fixes { ranking.any(it => it.id == fix) }
  claim are_among(result.map(step => step.fix), fixes)
    and are_among(fixes, result.map(step => step.fix))
  claim names_its_losses(forecast, result)

  waiting = ranking.filter(it => fixes.has(it.id))
  put_in_order(forecast, waiting)
}

spec fn is_on_target(forecast: Forecast, id: SceneId, tried: [FixId]) -> Bool {
  any scene in forecast.scenes {
    scene.id == id and scene.exact_time(tried) <= forecast.budget
  }
}

// Whether each scene that's on target today either still is after the steps, or is named as lost.
spec fn names_its_losses(forecast: Forecast, steps: [Step]) -> Bool {
  every id: SceneId {
    not is_on_target(forecast, id, [])
      or is_on_target(forecast, id, steps.map(step => step.fix))
      or any step in steps { step.lost.has(id) }
  }
}

// Each step is the fix that's worth most once the earlier ones are done.
fn put_in_order(forecast: Forecast, take waiting: List<Ranked>) -> List<Step> {
  claim every fix: FixId {
    result.map(step => step.fix).has(fix) == (old waiting).any(it => it.id == fix)
  }

  claim names_its_losses(forecast, result)

  var steps = List<Step>(), done = List<FixId>(), day: Tenths = 0
  var left = copy forecast
  while waiting.min_by(it => left.still_to_gain([it.id])) is some(best) {
    invariant every fix: FixId {
      (steps.any(step => step.fix == fix) or waiting.any(it => it.id == fix))
        == (old waiting).any(it => it.id == fix)
    }

    invariant done == steps.map(step => step.fix) and names_its_losses(forecast, steps)

    (fix, ends) = (best.id, day + best.fix.days)
    before = forecast.on_target(done)
    done.push(fix)
    on_target = forecast.on_target(done)
    gained = on_target.filter(scene => not before.has(scene))
    lost = before.filter(scene => not on_target.has(scene))
    steps.push(Step { fix, starts: day, ends, gained, lost, on_target })
    day = ends
    count_as_done(edit left, fix)
    waiting.retain(it => it.id != fix)
  }

  steps
}

// Marking a fix as merged is much quicker than looking for it among those tried, at every effect.
fn count_as_done(edit left: Forecast, fix: FixId) {
  for edit scene in left.scenes {
    for edit work in scene.work {
      for edit effect in work.effects {
        if effect.fix == fix { effect.is_merged = true }
      }
    }
  }
}

fn all_shortfalls(forecast: Forecast, route: [FixId], allowed: [FixId]) -> List<Shortfall> {
  claim every scene in forecast.scenes {
    scene.exact_time(route) <= forecast.budget or result.any(it => it.scene == scene.id)
  }

  var found = List<Shortfall>()
  for scene in forecast.scenes { found += shortfalls(forecast.budget, scene, route, allowed) }
  found
}

fn shortfalls(budget: Int, scene: Load, route: [FixId], allowed: [FixId]) -> List<Shortfall> {
  claim result.is_empty() == (scene.exact_time(route) <= budget)
  claim every it in result { it.scene == scene.id }

  if scene.time(route) <= budget { return [] }

  // Doing every fix is a scene's best chance only if none of them adds time there.
  is_out_of_reach =
    scene.time(allowed) > budget and not allowed.any(fix => adds_time(scene.work, fix))
  tried = if is_out_of_reach { allowed } else { route }
  frame = scene.frame(tried)
  Side.all.filter(side => frame.on(side) > budget).map(side => {
    largest = scene.work.filter(it => it.side == side).max_by(it => it.time_with(tried))
      else panic("a side with no costs is over the target")
    Shortfall {
      scene: scene.id,
      is_out_of_reach,
      side,
      over: frame.on(side) - budget,
      largest: largest.cost,
      largest_time: largest.time_with(tried),
    }
  })
}
