// What each remaining fix is worth on top of those that are merged, and which is worth most.
import ./board { Board }
import ./fix { Fix, SceneId }
import ./forecast { Forecast, Load, other_side_keeps_its_time }
import ./frame { FixId, Side }

pub data Worth {
  // The scenes that would come up to target.
  rescued: List<SceneId>,
  // The scenes that are on target today, and would be over it.
  lost: List<SceneId>,
  // The fall in the time over target, summed over all scenes. It's negative for a rise.
  nearer: Int,
}

pub fn Worth.net_scenes(self) -> Int { @rescued.size - @lost.size }

pub data Ranked { key id: FixId, fix: Fix, worth: Worth }

// A slow scene's credit runs from today's frame time down to the first thing that stops it: the
// time that's left on either side, or the target. Any scene is charged for what it then goes over.
spec fn credit(budget: Int, scene: Load, tried: [FixId]) -> Int {
  (today, (logic, drawing)) = (scene.exact_time([]), scene.exact_frame(tried))
  max(today, budget) - max(max(logic, drawing), budget)
}

pub fn worth_of(forecast: Forecast, tried: [FixId]) -> Worth {
  claim result.nearer == forecast.scenes.sum(scene => credit(forecast.budget, scene, tried))
  claim result.rescued.size == forecast.scenes.count(
    scene => scene.exact_time(tried) <= forecast.budget < scene.exact_time([])
  )
  claim every id: SceneId {
    result.rescued.has(id) == any scene in forecast.scenes {
      scene.id == id and scene.exact_time(tried) <= forecast.budget < scene.exact_time([])
    }
  }

  // Every scene that would be lost is named, and no other.
  claim result.lost.size == forecast.scenes.count(
    scene => scene.exact_time([]) <= forecast.budget < scene.exact_time(tried)
  )
  claim every id: SceneId {
    result.lost.has(id) == any scene in forecast.scenes {
      scene.id == id and scene.exact_time([]) <= forecast.budget < scene.exact_time(tried)
    }
  }

  // A fix that changes no frame time is worth nothing, however much work it saves.
  claim if forecast.scenes.all(scene => scene.exact_time(tried) == scene.exact_time([])) {
    result.rescued.is_empty() and result.lost.is_empty() and result.nearer == 0
  }

  var rescued = List<SceneId>(), lost = List<SceneId>(), nearer = 0
  for scene in forecast.scenes {
    (today, then) = (forecast.overrun(scene, []), forecast.overrun(scene, tried))
    if today > 0 and then == 0 { rescued.push(scene.id) }
    if today == 0 and then > 0 { lost.push(scene.id) }
    nearer += today - then
  }

  Worth { rescued, lost, nearer }
}

// No fix is worth more than the slow scenes are over the target. One that adds no time loses no
// scene, and isn't worth less than nothing.
pub proof fn credit_stops_at_the_target(forecast: Forecast, tried: [FixId]) {
  spec overruns = forecast.scenes.sum(scene => max(scene.exact_time([]) - forecast.budget, 0))
  spec worth = worth_of(forecast, tried)
  spec only_saves = every fix in tried { not forecast.adds_time(fix) }
  claim worth.nearer <= overruns
  claim if only_saves { worth.nearer >= 0 and worth.lost.is_empty() }

  if only_saves {
    prove every scene in forecast.scenes { scene.exact_time(tried) <= scene.exact_time([]) } by {
      frame.more_fixes_never_hurt(scene.work, [], tried)
    }
  }
}

// However much a fix takes off one side, its credit ends where the side that it leaves alone
// becomes the slower one.
pub proof fn credit_stops_at_the_other_side(board: Board, id: FixId, other: Side) {
  require board.fixes.get(id) is some(fix)
    and every cost, _ in fix.cuts { board.costs.get(cost)?.side != other }

  spec forecast = Forecast(board)
  claim every scene in forecast.scenes {
    credit(forecast.budget, scene, [id]) <= scene.exact_time([]) - scene.exact_side(other, [])
  }

  claim worth_of(forecast, [id]).nearer
    <= forecast.scenes.sum(scene => scene.exact_time([]) - scene.exact_side(other, []))

  other_side_keeps_its_time(board, id, other)
}

// Scenes gained less scenes lost come first. Ties go to the fix that gets the scenes nearer, then
// to the one that looks better, and then to the quicker one.
spec fn may_precede(upper: Ranked, lower: Ranked) -> Bool {
  gains = upper.worth.rescued.size - upper.worth.lost.size
  other_gains = lower.worth.rescued.size - lower.worth.lost.size
  if gains != other_gains { return gains > other_gains }
  if upper.worth.nearer != lower.worth.nearer { return upper.worth.nearer > lower.worth.nearer }
  if upper.fix.loss == lower.fix.loss { return upper.fix.days <= lower.fix.days }
  upper.fix.loss == :nothing or lower.fix.loss == :obvious
}

pub fn rank(board: Board, forecast: Forecast) -> List<Ranked> {
  claim every id, fix in board.fixes { result.any(it => it.id == id) == (fix.stage != :merged) }
  claim result.size == board.fixes.values().count(fix => fix.stage != :merged)
  claim every it in result {
    board.fixes.get(it.id) == it.fix and it.worth == worth_of(forecast, [it.id])
  }

  claim every at in 1..result.size {
    result[at - 1].worth.net_scenes() >= result[at].worth.net_scenes()
  }

  claim every at in 1..result.size { may_precede(result[at - 1], result[at]) }

  var ranking = List<Ranked>()
  for id, fix in board.fixes {
    if fix.stage != :merged {
      ranking.push(Ranked { id, fix, worth: worth_of(forecast, [id]) })
    }
  }

  ranking.sort_by(it => (-it.worth.net_scenes(), -it.worth.nearer, Int(it.fix.loss), it.fix.days))
  ranking
}

// Whether a fix shortens either side of a slow scene, even if the frame has to wait for the other.
pub fn eases_a_slow_scene(forecast: Forecast, fix: FixId) -> Bool {
  forecast.scenes.any(scene => {
    today = scene.frame([])
    if today.time() <= forecast.budget { return false }
    then = scene.frame([fix])
    then.logic < today.logic or then.drawing < today.drawing
  })
}

// Whether a fix gets any scene nearer to the target, even if it puts another further away.
pub fn nears_a_scene(forecast: Forecast, fix: FixId) -> Bool {
  forecast.scenes.any(scene => forecast.overrun(scene, [fix]) < forecast.overrun(scene, []))
}
