// Finds the scenes where the board and the profiler disagree on whether a fix is on target. The
// board can't know which is right, so this is only for a warning, and no figure depends on it.
import ./board { Board, Scene }
import ./fix { Fix, SceneId }
import ./forecast { Forecast, Load, load_of }
import ./frame { FixId, Side, Work }

// A scene's frame with the merged fixes and one fix, by the profiler and by the board.
pub data Mismatch { key scene: SceneId, timed: Int, counted: Int }

// The scene's own After for this cost. Of two merged fixes that act on it, either may have been
// timed before the other went in, so neither's After says what it takes today.
fn own_after(work: Work, scene: SceneId, id: FixId, fix: Fix) -> Int? {
  own = try fix.cuts.get(work.cost)?.in_scenes.get(scene)
  if fix.stage == :merged and work.effects.any(it => it.is_merged and it.fix != id) { return none }
  own.after.units
}

pub proof fn which_afters_count(board: Board, scene: SceneId, times: Scene, id: FixId, fix: Fix) {
  claim every work in load_of(board, scene, times).work {
    is_shared = any other_id, other in board.fixes {
      other_id != id
        and other.stage == :merged
        and other.applies_to(scene)
        and other.cuts.has(work.cost)
    }

    own_after(work, scene, id, fix)
      == if fix.stage == :merged and is_shared {
        none
      } else {
        fix.cuts.get(work.cost)?.in_scenes.get(scene)?.after.units
      }
  }
}

spec fn exact_timed_side(scene: Load, side: Side, id: FixId, fix: Fix) -> Int {
  costs = scene.work.filter(it => it.side == side)
  costs.sum(it => own_after(it, scene.id, id, fix) else it.time_with([id]))
}

spec fn exact_timed(scene: Load, id: FixId, fix: Fix) -> Int {
  max(exact_timed_side(scene, :logic, id, fix), exact_timed_side(scene, :drawing, id, fix))
}

fn timed_frame(scene: Load, id: FixId, fix: Fix) -> Int {
  claim result == exact_timed(scene, id, fix)

  // A scene that has no measurement of its own can't contradict the board.
  claim fix.is_measured_in(scene.id) or result == scene.exact_time([id])

  var logic = 0, drawing = 0
  for work in scene.work {
    time = own_after(work, scene.id, id, fix) else work.time_with([id])
    if work.side == :logic { logic += time } else { drawing += time }
  }

  max(logic, drawing)
}

spec fn is_told(scene: Load, budget: Int, id: FixId, fix: Fix, found: [Mismatch]) -> Bool {
  (timed, counted) = (exact_timed(scene, id, fix), scene.exact_time([id]))
  if timed <= budget < counted or counted <= budget < timed {
    any it in found {
      it.scene == scene.id and it.timed == timed and it.counted == counted
    }
  } else {
    true
  }
}

pub fn mismatches(forecast: Forecast, id: FixId, fix: Fix) -> List<Mismatch> {
  // No scene is on target by just one of its two frames without a word.
  claim every scene in forecast.scenes { is_told(scene, forecast.budget, id, fix, result) }

  // And there are no false alarms.
  claim every it in result {
    min(it.timed, it.counted) <= forecast.budget < max(it.timed, it.counted)
      and fix.is_measured_in(it.scene)
      and any scene in forecast.scenes {
        scene.id == it.scene
          and it.timed == exact_timed(scene, id, fix)
          and it.counted == scene.exact_time([id])
      }
  }

  var found = List<Mismatch>()
  for at, scene in forecast.scenes {
    invariant every done in forecast.scenes[..at] { is_told(done, forecast.budget, id, fix, found) }

    (timed, counted) = (timed_frame(scene, id, fix), scene.time([id]))
    if (timed <= forecast.budget) != (counted <= forecast.budget) {
      found.push(Mismatch { scene: scene.id, timed, counted })
    }
  }

  found
}
