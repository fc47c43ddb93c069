// What each remaining fix is worth on top of those that are merged, and which is worth most.
import ./board { Board }
import ./fix { Fix, SceneId }
import ./forecast { Forecast, Load }
import ./frame { FixId }

pub data Worth {
  // The scenes that would come up to target.
  rescued: List<SceneId>,
  // How much nearer to target the slow scenes would be, in all. Time that's saved beyond the target
  // doesn't count.
  nearer: Int,
}

pub data Ranked { key id: FixId, fix: Fix, worth: Worth }

pub fn worth_of(forecast: Forecast, tried: [FixId]) -> Worth {
  claim every id: SceneId {
    result.rescued.has(id) == any scene in forecast.scenes {
      scene.id == id and scene.time(tried) <= forecast.budget < scene.time([])
    }
  }

  // A fix that changes no frame time is worth nothing, however much work it saves.
  claim if forecast.scenes.all(scene => scene.time(tried) == scene.time([])) {
    result.rescued.is_empty() and result.nearer == 0
  }

  slow = forecast.scenes.filter(scene => forecast.overrun(scene, []) > 0)
  Worth {
    rescued: slow.filter(scene => forecast.overrun(scene, tried) == 0).map(scene => scene.id),
    nearer: slow.sum(scene => forecast.overrun(scene, []) - forecast.overrun(scene, tried)),
  }
}

// Scenes come first. Ties go to the fix that gets the slow scenes nearer, then to the one that
// looks better, and then to the quicker one.
pub fn rank(board: Board, forecast: Forecast) -> List<Ranked> {
  claim every id, fix in board.fixes { result.any(it => it.id == id) == (fix.stage != :merged) }
  claim result.size == board.fixes.values().count(fix => fix.stage != :merged)
  claim every it in result {
    board.fixes.get(it.id) == it.fix and it.worth == worth_of(forecast, [it.id])
  }

  claim every at in 1..result.size {
    result[at - 1].worth.rescued.size >= result[at].worth.rescued.size
  }

  var ranking = List<Ranked>()
  for id, fix in board.fixes {
    if fix.stage != :merged {
      ranking.push(Ranked { id, fix, worth: worth_of(forecast, [id]) })
    }
  }

  ranking.sort_by(it => (-it.worth.rescued.size, -it.worth.nearer, Int(it.fix.loss), it.fix.days))
  ranking
}

// Whether a fix shortens either side of a slow scene, even if the frame has to wait for the other.
pub fn eases_a_slow_scene(forecast: Forecast, fix: FixId) -> Bool {
  forecast.scenes.any(
    scene => forecast.overrun(scene, []) > 0 and scene.frame([fix]) != scene.frame([])
  )
}
