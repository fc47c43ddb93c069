// What each remaining fix is worth on top of those that are merged, and which is worth most.
import ./board { Board }
import ./fix { Fix, SceneId }
import ./forecast { Forecast, Load, other_side_keeps_its_time }
import ./frame { FixId, Side }

pub data Worth {
  // The scenes that would come up to target.
  rescued: List<SceneId>,
  // How much nearer to target the slow scenes would be, in all. Time that's saved beyond the target
  // doesn't count.
  nearer: Int,
}

pub data Ranked { key id: FixId, fix: Fix, worth: Worth }

// A slow scene's credit runs from today's frame time down to the first thing that stops it: the
// time that's left on either side, or the target.
spec fn credit(budget: Int, scene: Load, tried: [FixId]) -> Int {
  (today, then) = (scene.time([]), scene.frame(tried))
  if today <= budget { 0 } else { today - max(max(then.logic, then.drawing), budget) }
}

pub fn worth_of(forecast: Forecast, tried: [FixId]) -> Worth {
  claim result.nearer == forecast.scenes.sum(scene => credit(forecast.budget, scene, tried))
  claim result.rescued.size
    == forecast.scenes.count(scene => scene.time(tried) <= forecast.budget < scene.time([]))
  claim every id: SceneId {
    result.rescued.has(id) == any scene in forecast.scenes {
      scene.id == id and scene.time(tried) <= forecast.budget < scene.time([])
    }
  }

  // A fix that changes no frame time is worth nothing, however much work it saves.
  claim if forecast.scenes.all(scene => scene.time(tried) == scene.time([])) {
    result.rescued.is_empty() and result.nearer == 0
  }

  slow = forecast.scenes.filter(scene => scene.time([]) > forecast.budget)
  Worth {
    rescued: slow.filter(scene => scene.time(tried) <= forecast.budget).map(scene => scene.id),
    nearer: slow.sum(scene => forecast.overrun(scene, []) - forecast.overrun(scene, tried)),
  }
}

// No fix is worth less than nothing, or more than the slow scenes are over the target.
pub proof fn credit_stops_at_the_target(forecast: Forecast, tried: [FixId]) {
  spec overruns = forecast.scenes.sum(scene => max(scene.time([]) - forecast.budget, 0))
  claim 0 <= worth_of(forecast, tried).nearer <= overruns

  prove every scene in forecast.scenes { scene.time(tried) <= scene.time([]) } by {
    frame.more_fixes_never_hurt(scene.work, [], tried)
  }
}

// However much a fix takes off one side, its credit ends where the side that it leaves alone
// becomes the slower one.
pub proof fn credit_stops_at_the_other_side(board: Board, id: FixId, other: Side) {
  require board.fixes.get(id) is some(fix)
    and every cost, _ in fix.cuts { board.costs.get(cost)?.side != other }

  spec forecast = Forecast(board)
  claim every scene in forecast.scenes {
    credit(forecast.budget, scene, [id]) <= scene.time([]) - scene.frame([]).on(other)
  }

  claim worth_of(forecast, [id]).nearer
    <= forecast.scenes.sum(scene => scene.time([]) - scene.frame([]).on(other))

  other_side_keeps_its_time(board, id, other)
}

// Scenes come first. Ties go to the fix that gets the slow scenes nearer, then to the one that
// looks better, and then to the quicker one.
spec fn may_precede(upper: Ranked, lower: Ranked) -> Bool {
  (gains, other_gains) = (upper.worth.rescued.size, lower.worth.rescued.size)
  if gains != other_gains { return gains > other_gains }
  if upper.worth.nearer != lower.worth.nearer { return upper.worth.nearer > lower.worth.nearer }
  if upper.fix.loss == lower.fix.loss { return upper.fix.days <= lower.fix.days }
  upper.fix.loss == :nothing or lower.fix.loss == :obvious
}

pub fn rank(board: Board, forecast: Forecast) -> List<Ranked> {
  claim every id, fix in board.fixes { result.any(it => it.id == id) == (fix.stage != :merged) }
  claim result.size == board.fixes.values().count(fix => fix.stage != :merged)
  claim every it in result {
    board.fixes.get(it.id) == it.fix and it.worth == worth_of(forecast, [it.id])
  }

  claim every at in 1..result.size {
    result[at - 1].worth.rescued.size >= result[at].worth.rescued.size
  }

  claim every at in 1..result.size { may_precede(result[at - 1], result[at]) }

  var ranking = List<Ranked>()
  for id, fix in board.fixes {
    if fix.stage != :merged {
      ranking.push(Ranked { id, fix, worth: worth_of(forecast, [id]) })
    }
  }

  ranking.sort_by(it => (-it.worth.rescued.size, -it.worth.nearer, Int(it.fix.loss), it.fix.days))
  ranking
}

// Whether a fix shortens either side of a slow scene, even if the frame has to wait for the other.
pub fn eases_a_slow_scene(forecast: Forecast, fix: FixId) -> Bool {
  forecast.scenes.any(
    scene => forecast.overrun(scene, []) > 0 and scene.frame([fix]) != scene.frame([])
  )
}
