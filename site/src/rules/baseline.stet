// A team profiles its scenes again from time to time. Those new times already include the merged
// fixes, which would then be taken off twice. A new baseline prevents that.
import ./board { Board, Scene }
import ./fix { Milliseconds, SceneId }
import ./forecast { load_of }
import ./frame

// Makes today's times the entered ones, and archives the merged fixes that led to them.
pub fn start_new_baseline(edit board: Board) {
  spec before = old board

  claim never panics
  claim every _, fix in board.fixes { fix.stage != :merged }

  // No fix is lost or altered. The merged ones join the archive, and the rest stay.
  claim board.fixes.entry_list()
    == before.fixes.entry_list().filter(it => it.value.stage != :merged)
  claim board.archive == before.archive + before.fixes.values().filter(fix => fix.stage == :merged)
  claim identical(board.costs, before.costs) and board.scenes.keys() == before.scenes.keys()
  claim board.project == before.project and board.target_fps == before.target_fps
  claim every id, scene in before.scenes {
    board.scenes.get(id) is some(new) and has_todays_times(new, before, id, scene)
  }

  // So the page shows the same frames as before: no saving is lost, or taken off twice.
  claim every id, scene in before.scenes {
    board.scenes.get(id) is some(new)
      and load_of(board, id, new).frame([]) == load_of(before, id, scene).frame([])
  }

  entered = copy board
  for id, scene in entered.scenes {
    invariant identical(board.costs, entered.costs) and identical(board.fixes, entered.fixes)
    invariant board.scenes.keys() == entered.scenes.keys()
    invariant every other, was in entered.scenes {
      board.scenes.get(other) is some(new)
        and if _rest.has(other) { new == was } else { has_todays_times(new, entered, other, was) }
    }

    board.replace_scene(id, scene, as_of_today(entered, id, scene)) catch _ {
      panic("a scene changed before its turn")
    }
  }

  board.archive_merged()
  prove every id, scene in before.scenes {
    board.scenes.get(id) is some(new)
      and load_of(board, id, new).frame([]) == load_of(before, id, scene).frame([])
  } by {
    keeps_its_frame(before, board, id, scene, board.scenes[id])
  }
}

// Starts a new baseline, if any fix is merged, given that one scene's times are already today's.
pub fn start_baseline_from(edit board: Board, id: SceneId) {
  require board.scenes.has(id)

  spec before = old board
  claim board.scenes.get(id) is some(kept) and every work in load_of(board, id, kept).work {
    work.time_with([]) == before.scenes[id].time(work.cost).units
  }

  claim every other, scene in before.scenes {
    other == id
      or board.scenes.get(other) is some(new)
        and load_of(board, other, new).frame([]) == load_of(before, other, scene).frame([])
  }

  if not board.merged().is_empty() {
    profiled = copy board.scenes[id]
    start_new_baseline(edit board)

    // That took the merged fixes off this scene too, so its times are put back.
    reduced = copy board.scenes[id]
    board.replace_scene(id, reduced, profiled) catch _ { panic("a scene differs from itself") }
  }

  prove every _, fix in board.fixes { fix.stage != :merged }
  prove every work in load_of(board, id, board.scenes[id]).work {
    work.time_with([]) == work.time
  } by {
    frame.untouched_cost_keeps_its_time(work, [])
  }
}

proof fn keeps_its_frame(before: Board, after: Board, id: SceneId, scene: Scene, new: Scene) {
  require identical(after.costs, before.costs) and has_todays_times(new, before, id, scene)
  require every _, fix in after.fixes { fix.stage != :merged }
  claim load_of(after, id, new).frame([]) == load_of(before, id, scene).frame([])

  spec work = load_of(after, id, new).work
  prove every it in work { it.time_with([]) == it.time } by {
    frame.untouched_cost_keeps_its_time(it, [])
  }

  frame.same_costs_same_frame(work, [], load_of(before, id, scene).work, [])
}

spec fn has_todays_times(new: Scene, board: Board, id: SceneId, scene: Scene) -> Bool {
  new.name == scene.name and every work in load_of(board, id, scene).work {
    new.times.get(work.cost)?.units == work.time_with([])
  }
}

pub fn as_of_today(board: Board, id: SceneId, scene: Scene) -> Scene {
  claim has_todays_times(result, board, id, scene)

  var today = Scene { name: scene.name, times: Map() }
  for work in load_of(board, id, scene).work {
    today.times[work.cost] = Milliseconds.units(work.time_with([]))
  }

  today
}
