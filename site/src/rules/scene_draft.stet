// A scene while it's being edited, and what saving it does to the board.
import ./baseline { can_start_baseline, scene_with, start_new_baseline, todays_times }
import ./board { Board, Cost, Refusal, Scene, only_makes_room }
import ./fix { Milliseconds, Name, SceneId }
import ./forecast { load_of }
import ./frame { CostId, FixId, Side }
import ./time_entry { TimeEntry, allowed_times, entry_of }

// The build of the game that a scene's times were taken from.
pub table Build | label: Str {
  before_merges | "Before the merged fixes"
  today         | "Today's build"
}

pub table Problem | message: Str {
  no_name         | "Give the scene a name."
  no_build        | "Choose which build these times are from."
  not_a_time      | "A time has to be a number {allowed_times}."
}

pub data SceneDraft {
  // The scene and the costs as they were when the form opened.
  original: (SceneId, Scene)?,
  costs: Map<CostId, Cost>,
  name: Text = "",
  build: Build? = none,
  // Only the fields that have been typed in. The others follow the build.
  typed: Map<CostId, TimeEntry> = Map(),
}

pub fn SceneDraft.new(board: Board, id: SceneId?) -> SceneDraft {
  blank = SceneDraft { original: none, costs: board.costs }
  known = id else return blank
  scene = board.scenes.get(known) else return blank
  SceneDraft { ..blank, original: (known, scene), name: scene.name, build: :before_merges }
}

// The times for the fields that haven't been typed in. A new scene has none.
fn SceneDraft.untyped(self, board: Board) -> Map<CostId, Milliseconds>? {
  (id, scene) = try @original
  if @build == :today { return todays_times(board, id, scene) }
  Map.of(scene.times.entry_list(), it => (it.key, Milliseconds.units(it.value.units)))
}

pub fn SceneDraft.field(self, board: Board, cost: CostId) -> TimeEntry {
  // What was typed stays, whichever build is chosen.
  claim if @typed.get(cost) is some(entry) { result == entry }

  @typed.get(cost) else entry_of(@untyped(board).map(times => times.get(cost) else 0))
}

pub fn SceneDraft.total(self, board: Board, side: Side) -> Int {
  costs = @costs.filter((_, cost) => cost.side == side).keys()
  costs.sum(cost => @field(board, cost).time?.units else 0)
}

pub fn SceneDraft.finish(self, board: Board) -> Scene {
  claim succeeds
    == (not @name.trim().is_blank()
      and (@build is not none or every _, fix in board.fixes { fix.stage != :merged })
      and every cost: CostId { not @field(board, cost).is_refused() })

  // What's saved is what the fields show.
  claim if succeeds {
    every cost: CostId { result.time(cost) == (@field(board, cost).time else 0) }
  }

  name = Name.of(@name.trim()) else fail Problem.no_name
  if @build is none and not board.merged().is_empty() { fail Problem.no_build }
  if @typed.any((_, entry) => entry.is_refused()) { fail Problem.not_a_time }

  var times = @untyped(board) else Map()
  spec filled = times
  for cost, entry in @typed {
    invariant every other: CostId {
      if @typed.get(other) is some(it) and not _rest.has(other) {
        times.get(other)?.units == (it.time?.units else 0)
      } else {
        times.get(other) == filled.get(other)
      }
    }

    times[cost] = entry.time else 0
  }

  scene_with(name, times)
}

// Puts the finished scene on the board. `shown` is the board that the form was drawn from, which is
// out of date if its tab has missed another's change.
pub fn SceneDraft.save(self, scene: Scene, shown: Board, edit board: Board) -> ignorable SceneId {
  spec before = old board

  // It's refused only if another tab has changed the merged fixes or this scene, or if another
  // scene is too slow for the baseline that it would start.
  claim succeeds
    == (before.merged() == shown.merged()
      and if @original is some((id, seen)) { before.still_has(id, seen) }
      and if @build == :today { can_start_baseline(before, @original.map(it => it.0)) })
  claim if succeeds {
    board.scenes.get(result) is some(saved) and board.holds_scene(saved, scene)
  }

  claim if succeeds {
    if @original is some((id, _)) { result == id } else { not before.scenes.has(result) }
  }

  // A refused save starts no baseline, and nor does one from before the merged fixes.
  claim if fails { identical(board, before) }
  claim if @build != :today {
    identical(board.archive, before.archive)
      and if succeeds and @original is none {
        only_makes_room(before.fixes.entry_list(), board.fixes.entry_list(), before.scenes.keys())
      } else {
        identical(board.fixes, before.fixes)
      }
  }

  claim if succeeds and @build == :today {
    board.archive == before.archive + before.fixes.values().filter(fix => fix.stage == :merged)
  }

  // Nothing is taken off a time from today's build.
  claim if succeeds and @build == :today {
    board.scenes.get(result) is some(saved) and every work in load_of(board, result, saved).work {
      work.time_with([]) == scene.time(work.cost).units
    }
  }

  // No other scene's frame changes.
  claim if succeeds {
    every id, other in before.scenes {
      id == result
        or board.scenes.get(id) is some(kept)
          and load_of(board, id, kept).exact_frame([]) == load_of(before, id, other).exact_frame([])
    }
  }

  if board.merged() != shown.merged() { fail Refusal.merged_changed }
  var next = copy board

  // The baseline comes first, so that a new scene doesn't alter the fixes that it archives.
  if @build == :today {
    start_new_baseline(edit next, profiled: @original.map(it => it.0))
  }

  spec ready = next
  id = put_scene(edit next, @original, scene)
  prove every cost, _ in next.costs { next.scenes[id].time(cost) == scene.time(cost) }
  if @build == :today {
    prove every _, fix in next.fixes { fix.stage != :merged }
    proof baseline.shows_what_was_entered(next, id, next.scenes[id])
  }

  prove every other, kept in ready.scenes {
    other == id
      or identical(next.scenes.get(other), some(kept))
        and load_of(next, other, kept).exact_frame([])
          == load_of(ready, other, kept).exact_frame([])
  } by {
    if @original is none {
      forecast.new_scene_plays_no_part(ready, next, other, kept)
    } else {
      forecast.other_scenes_play_no_part(next, ready, other, kept)
    }
  }

  board = next
  id
}

fn put_scene(edit board: Board, original: (SceneId, Scene)?, scene: Scene) -> SceneId {
  (id, seen) = original else return board.add_scene(scene)
  board.replace_scene(id, seen, scene)
  id
}

// The cards that will go back to Trying if this scene is added.
pub fn SceneDraft.fixes_going_back(self, board: Board) -> List<FixId> {
  if @original is not none { return [] }
  board.fixes.filter((_, fix) => fix.stage == :measured and fix.cannot_reach_new_scenes()).keys()
}

// The merged fixes that keep to the scenes they were timed in, of which this isn't one. They may
// have stopped being for every scene already, when this one or another was added.
pub fn SceneDraft.fixes_left_out(self, board: Board) -> List<FixId> {
  if @build == :today { return [] }
  timed = board.merged().filter((_, fix) => fix.lacks_other_scenes())
  (scene, _) = @original else return timed.keys()
  timed.filter((_, fix) => not fix.applies_to(scene)).keys()
}

// The time that the scene will show once it's saved.
pub fn SceneDraft.preview(self, board: Board) -> Int {
  name: Text = if @name.trim().is_blank() { "this scene" } else { @name }
  scene = SceneDraft { ..self, name }.finish(board)
  var trial = copy board
  id = @save(scene, board, edit trial)
  load_of(trial, id, trial.scenes[id]).time([])
}
