// A team profiles its scenes again from time to time. Those new times already include the merged
// fixes, which would then be taken off twice. A new baseline prevents that.
import ./board { Board, Scene }
import ./fix { Milliseconds, Ms, Name, SceneId }
import ./forecast { load_of }
import ./frame { CostId }

// Added time has taken one of this scene's costs past what can be entered.
pub data TooSlow { scene: Text }

TooSlow is Shown {
  fn text(self) -> Text {
    "A new baseline can't be started, since it would enter more than 9999.99 ms for a cost in {@scene}."
  }
}

// Whether a baseline can enter today's times for every scene but the `profiled` one.
pub spec fn can_start_baseline(board: Board, profiled: SceneId?) -> Bool {
  every id, scene in board.scenes { profiled == id or fits_today(board, id, scene) }
}

pub spec fn fits_today(board: Board, id: SceneId, scene: Scene) -> Bool {
  every work in load_of(board, id, scene).work { work.time_with([]) <= 999_999 }
}

// Makes today's times the entered ones, and archives the merged fixes that led to them. A scene
// that's `profiled` has today's times already.
pub fn start_new_baseline(edit board: Board, profiled: SceneId? = none) {
  spec before = old board

  claim never panics
  claim succeeds == can_start_baseline(before, profiled)
  claim if fails {
    identical(board, before)
  } else {
    every _, fix in board.fixes { fix.stage != :merged }
  }

  // No fix is lost or altered. The merged ones join the archive, and the rest stay.
  claim if succeeds {
    board.fixes.entry_list() == before.fixes.entry_list().filter(it => it.value.stage != :merged)
      and board.archive
        == before.archive + before.fixes.values().filter(fix => fix.stage == :merged)
  }

  claim identical(board.costs, before.costs) and board.scenes.keys() == before.scenes.keys()
  claim board.project == before.project and board.target_fps == before.target_fps
  claim if succeeds {
    every id, scene in before.scenes {
      board.scenes.get(id) is some(new)
        and if profiled == id {
          identical(new, scene)
        } else {
          has_todays_times(new, before, id, scene)
        }
    }
  }

  // So the page shows the same frames as before: nothing is lost, or counted twice.
  claim if succeeds {
    every id, scene in before.scenes {
      profiled == id
        or board.scenes.get(id) is some(new)
          and load_of(board, id, new).exact_frame([]) == load_of(before, id, scene).exact_frame([])
    }
  }

  // Nothing is added to the profiled scene's times, or taken off them.
  claim if succeeds and profiled is some(id) and before.scenes.get(id) is some(scene) {
    every work in load_of(board, id, scene).work {
      work.time_with([]) == scene.time(work.cost).units
    }
  }

  var next = copy board
  for id, scene in board.scenes {
    invariant identical(next.costs, board.costs) and identical(next.fixes, board.fixes)
    invariant next.scenes.keys() == board.scenes.keys()
    invariant every other, was in board.scenes {
      next.scenes.get(other) is some(new)
        and if _rest.has(other) or profiled == other {
          identical(new, was)
        } else {
          has_todays_times(new, board, other, was)
        }
    }

    if profiled == id { continue }
    today = as_of_today(board, id, scene)
    next.replace_scene(id, scene, today) catch _ { panic("a scene changed before its turn") }
  }

  board = next
  board.archive_merged()
  prove every id, scene in before.scenes {
    every work in load_of(board, id, scene).work { work.time_with([]) == work.time }
  } by {
    shows_what_was_entered(board, id, scene)
  }

  prove every id, scene in before.scenes {
    profiled == id
      or board.scenes.get(id) is some(new)
        and load_of(board, id, new).exact_frame([]) == load_of(before, id, scene).exact_frame([])
  } by {
    if profiled != id { keeps_its_frame(before, board, id, scene, board.scenes[id]) }
  }
}

proof fn keeps_its_frame(before: Board, after: Board, id: SceneId, scene: Scene, new: Scene) {
  require identical(after.costs, before.costs) and has_todays_times(new, before, id, scene)
  require every _, fix in after.fixes { fix.stage != :merged }
  claim load_of(after, id, new).exact_frame([]) == load_of(before, id, scene).exact_frame([])

  shows_what_was_entered(after, id, new)
  frame.same_costs_same_frame(load_of(after, id, new).work, [], load_of(before, id, scene).work, [])
}

pub proof fn shows_what_was_entered(board: Board, id: SceneId, scene: Scene) {
  require every _, fix in board.fixes { fix.stage != :merged }
  claim every work in load_of(board, id, scene).work { work.time_with([]) == work.time }

  prove every work in load_of(board, id, scene).work { work.time_with([]) == work.time } by {
    frame.untouched_cost_keeps_its_time(work, [])
  }
}

spec fn has_todays_times(new: Scene, board: Board, id: SceneId, scene: Scene) -> Bool {
  new.name == scene.name and every work in load_of(board, id, scene).work {
    new.times.get(work.cost)?.units == work.time_with([])
  }
}

fn as_of_today(board: Board, id: SceneId, scene: Scene) -> Scene {
  claim succeeds == fits_today(board, id, scene)
  claim if succeeds { has_todays_times(result, board, id, scene) }

  scene_with(scene.name, todays_times(board, id, scene))
}

// With added time, these may be more than can be entered.
pub fn todays_times(board: Board, id: SceneId, scene: Scene) -> Map<CostId, Milliseconds> {
  claim result.keys() == board.costs.keys()
  claim every work in load_of(board, id, scene).work {
    result.get(work.cost)?.units == work.time_with([])
  }

  Map.of(load_of(board, id, scene).work, it => (it.cost, Milliseconds.units(it.time_with([]))))
}

pub fn scene_with(name: Name, times: Map<CostId, Milliseconds>) -> Scene {
  claim succeeds == every _, time in times { 0 <= time <= 9999.99 }
  claim if succeeds {
    result.name == name
      and every cost: CostId { result.times.get(cost)?.units == times.get(cost)?.units }
  }

  var scene = Scene { name, times: Map() }
  for cost, time in times {
    scene.times[cost] = Ms.of(time) else fail TooSlow { scene: name }
  }

  scene
}
