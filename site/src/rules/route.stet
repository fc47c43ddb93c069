// A suggested list of fixes that brings up every scene that can be brought up. It has nothing to
// spare, but some other list may take fewer days.
import ./fix { Loss, SceneId, Tenths }
import ./forecast { Forecast, Load }
import ./frame { CostId, FixId, Side }
import ./ranking { Ranked, worth_of }

pub data Step {
  key fix: FixId,
  // The days are counted as if the steps were done one after another.
  starts: Tenths,
  ends: Tenths,
  gained: List<SceneId>,
  on_target: List<SceneId>,
}

// A side that would still be too slow with every fix that's allowed.
pub data Shortfall { scene: SceneId, side: Side, over: Int, largest: CostId, largest_time: Int }

pub data Route { steps: List<Step>, shortfalls: List<Shortfall> }

pub fn Route.fixes(self) -> List<FixId> { @steps.map(step => step.fix) }

pub fn plan_route(forecast: Forecast, ranking: [Ranked], most_loss: Loss) -> Route {
  allowed = ranking.filter(it => Int(it.fix.loss) <= Int(most_loss))

  // The fixes that hurt the picture most are the first to be let go, and then the longest jobs.
  candidates = allowed.sorted_by(it => (Int(it.fix.loss), it.fix.days)).reversed().map(it => it.id)
  needed = essentials(forecast, candidates)
  Route {
    steps: put_in_order(forecast, allowed.filter(it => needed.has(it.id))),
    shortfalls: forecast.scenes.flat_map(scene => shortfalls(forecast.budget, scene, candidates)),
  }
}

// Starts with every candidate, and lets go of each that no scene would miss. Adding the best fix
// each time wouldn't do, since that never picks the fixes that only help together.
fn essentials(forecast: Forecast, candidates: [FixId]) -> List<FixId> {
  claim every fix in result { candidates.has(fix) }
  claim every scene in forecast.scenes {
    if scene.time(candidates) <= forecast.budget { scene.time(result) <= forecast.budget }
  }

  reachable = forecast.scenes.filter(scene => scene.time(candidates) <= forecast.budget)
  var kept: List<FixId> = candidates
  for fix in candidates {
    fewer = kept.filter(other => other != fix)
    if reachable.all(scene => scene.time(fewer) <= forecast.budget) { kept = fewer }
  }

  kept
}

// Each step is the fix that's worth most once the earlier ones are done.
fn put_in_order(forecast: Forecast, take waiting: List<Ranked>) -> List<Step> {
  var steps = List<Step>(), done = List<FixId>(), day: Tenths = 0
  while waiting.min_by(it => urgency(forecast, done, it)) is some(best) {
    (fix, ends) = (best.id, day + best.fix.days)
    before = forecast.on_target(done)
    done.push(fix)
    on_target = forecast.on_target(done)
    gained = on_target.filter(scene => not before.has(scene))
    steps.push(Step { fix, starts: day, ends, gained, on_target })
    day = ends
    waiting.retain(it => it.id != fix)
  }

  steps
}

fn urgency(forecast: Forecast, done: [FixId], next: Ranked) -> (Int, Int) {
  worth = worth_of(forecast, done + [next.id])
  (-worth.rescued.size, -worth.nearer)
}

fn shortfalls(budget: Int, scene: Load, tried: [FixId]) -> List<Shortfall> {
  frame = scene.frame(tried)
  Side.all.filter(side => frame.on(side) > budget).filter_map(side => {
    largest = try scene.work.filter(it => it.side == side).max_by(it => it.time_left(tried))
    over = frame.on(side) - budget
    Shortfall {
      scene: scene.id,
      side,
      over,
      largest: largest.cost,
      largest_time: largest.time_left(tried),
    }
  })
}
