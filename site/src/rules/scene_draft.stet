// A scene while it's being edited, and what saving it does to the board.
import ./baseline { can_start_baseline, scene_with, start_new_baseline, todays_times }
import ./board { Board, Cost, Refusal, Scene, only_makes_room }
import ./fix { Fix, Milliseconds, Name, SceneId }
import ./forecast { load_of }
import ./frame { CostId, Side }
import ./other_tabs { Knowledge }
import ./time_entry { TimeEntry, allowed_times, entry_of }

// The build of the game that a scene's times were taken from.
pub table Build | label: Str {
  before_merges | "Before the merged fixes"
  today         | "Today's build"
}

pub table Problem | message: Str {
  no_name         | "Give the scene a name."
  no_build        | "Choose which build these times are from."
  not_a_time      | "A time has to be a number {allowed_times}."
}

Problem is Shown {
  fn text(self) -> Text { @message }
}

pub data SceneDraft {
  // The scene and the costs as they were when the form opened.
  original: (SceneId, Scene)?,
  costs: Map<CostId, Cost>,
  knowledge: Knowledge,
  name: Text = "",
  build: Build? = none,
  // Only the fields that have been typed in. The others follow the build.
  typed: Map<CostId, TimeEntry> = Map(),
}

pub fn SceneDraft.new(board: Board, id: SceneId?) -> SceneDraft {
  blank = SceneDraft { original: none, costs: board.costs, knowledge: Knowledge(board) }
  known = id else return blank
  scene = board.scenes.get(known) else return blank
  SceneDraft { ..blank, original: (known, scene), name: scene.name, build: :before_merges }
}

pub fn SceneDraft.choose(edit self, build: Build, board: Board) {
  // Choosing a build doesn't count as having been told of a baseline.
  claim (old @knowledge.archive).starts_with(@knowledge.archive)
    and (old @knowledge.told_of).starts_with(@knowledge.told_of)

  @build = build

  // If another tab has undone a baseline, this choice is about those fixes too.
  @knowledge.forget_undone_baselines(board)
}

// The fixes that another tab's baseline has archived, which the times weren't meant to include.
pub fn SceneDraft.newly_archived(self, board: Board) -> List<Fix> {
  claim every fix in board.archive {
    @build == :today or @knowledge.archive.has(fix) or result.has(fix)
  }

  claim result.is_empty() == (@build == :today or @knowledge.archive.starts_with(board.archive))

  if @build == :today { [] } else { @knowledge.newly_archived(board) }
}

// Lets the next save past the baseline that has just stopped one. The build that was chosen was
// about fixes that are no longer merged, so it's asked for again if any are.
pub fn SceneDraft.accept_baseline(edit self, board: Board) {
  claim not @knowledge.has_missed_a_baseline(board)
  claim identical(self, SceneDraft { ..old self, knowledge: @knowledge, build: none })
    and identical(@knowledge.archive, old @knowledge.archive)

  @build = none
  @knowledge.tell_of_baseline(board)
}

// The times for the fields that haven't been typed in. A new scene has none.
fn SceneDraft.prefilled(self, board: Board) -> Map<CostId, Milliseconds>? {
  (id, scene) = try @original
  if @build == :today { return todays_times(board, id, scene) }
  Map.of(scene.times.entry_list(), it => (it.key, Milliseconds.units(it.value.units)))
}

pub fn SceneDraft.field(self, board: Board, cost: CostId) -> TimeEntry {
  // What was typed stays, whichever build is chosen.
  claim if @typed.get(cost) is some(entry) { result == entry }

  @typed.get(cost) else entry_of(@prefilled(board).map(times => times.get(cost) else 0))
}

pub fn SceneDraft.total(self, board: Board, side: Side) -> Int {
  costs = @costs.filter((_, cost) => cost.side == side).keys()
  costs.sum(cost => @field(board, cost).time?.units else 0)
}

pub fn SceneDraft.finish(self, board: Board) -> Scene {
  claim succeeds
    == (not @name.trim().is_blank()
      and (@build is not none or every _, fix in board.fixes { fix.stage != :merged })
      and every cost: CostId { not @field(board, cost).is_refused() })

  // What's saved is what the fields show.
  claim if succeeds {
    every cost: CostId { result.time(cost) == (@field(board, cost).time else 0) }
  }

  name = Name.of(@name.trim()) else fail Problem.no_name
  if @build is none and not board.merged().is_empty() { fail Problem.no_build }
  if @typed.any((_, entry) => entry.is_refused()) { fail Problem.not_a_time }

  var times = @prefilled(board) else Map()
  spec filled = times
  for cost, entry in @typed {
    invariant every other: CostId {
      if @typed.get(other) is some(it) and not _rest.has(other) {
        times.get(other)?.units == (it.time?.units else 0)
      } else {
        times.get(other) == filled.get(other)
      }
    }

    times[cost] = entry.time else 0
  }

  scene_with(name, times)
}

// Puts the finished scene on the board, unless the form has missed another tab's work. `shown` is
// the board that the form was drawn from.
pub fn SceneDraft.save(self, scene: Scene, shown: Board, edit board: Board) -> ignorable SceneId {
  spec before = old board

  // It's refused only if another tab has started a baseline, or changed the merged fixes or this
  // scene, or if another scene is too slow for the baseline that it would start.
  claim succeeds
    == ((@build == :today or not @knowledge.has_missed_a_baseline(before))
      and before.merged() == shown.merged()
      and @can_be_entered(before))

  // No time is taken to include a fix without the person having said so, or been told.
  claim if succeeds and @build != :today { @knowledge.covers(before.archive) }

  // A refused save changes nothing, and any other does just what `entered` claims.
  claim if fails {
    identical(board, before)
  } else {
    identical(Entered { board, id: result }, @entered(scene, before))
  }

  if @knowledge.missed(shown, board, @build == :today) is some(refusal) {
    // Saving again gets past a baseline, but not past a change that it made to this scene.
    if refusal == :new_baseline and @original is some((id, seen)) {
      board.check_unchanged(id, seen)
    }

    fail refusal
  }

  Entered { board: next, id } = @entered(scene, board)
  board = next
  id
}

// A board with the form's scene on it, and that scene's id.
data Entered { board: Board, id: SceneId }

spec fn SceneDraft.can_be_entered(self, board: Board) -> Bool {
  (if @original is some((id, seen)) { board.still_has(id, seen) })
    and if @build == :today { can_start_baseline(board, @original.map(it => it.0)) }
}

// What saving the scene would make of the board `before`. The form's preview comes from here too.
fn SceneDraft.entered(self, scene: Scene, before: Board) -> Entered {
  claim succeeds == @can_be_entered(before)
  claim if succeeds {
    result.board.scenes.get(result.id) is some(saved) and result.board.holds_scene(saved, scene)
  }

  claim if succeeds {
    if @original is some((id, _)) { result.id == id } else { not before.scenes.has(result.id) }
  }

  // Times from before the merged fixes start no baseline.
  claim if succeeds and @build != :today {
    identical(result.board.archive, before.archive)
      and if @original is none {
        only_makes_room(
          before.fixes.entry_list(),
          result.board.fixes.entry_list(),
          before.scenes.keys(),
        )
      } else {
        identical(result.board.fixes, before.fixes)
      }
  }

  claim if succeeds and @build == :today {
    result.board.archive
      == before.archive + before.fixes.values().filter(fix => fix.stage == :merged)
  }

  // Nothing is taken off a time from today's build.
  claim if succeeds and @build == :today {
    result.board.scenes.get(result.id) is some(saved)
      and every work in load_of(result.board, result.id, saved).work {
        work.time_with([]) == scene.time(work.cost).units
      }
  }

  // No other scene's frame changes.
  claim if succeeds {
    every id, other in before.scenes {
      id == result.id
        or result.board.scenes.get(id) is some(kept)
          and load_of(result.board, id, kept).exact_frame([])
            == load_of(before, id, other).exact_frame([])
    }
  }

  var next = copy before

  // The baseline comes first, so that a new scene doesn't alter the fixes that it archives.
  if @build == :today {
    start_new_baseline(edit next, profiled: @original.map(it => it.0))
  }

  spec ready = next
  id = put_scene(edit next, @original, scene)

  prove every cost, _ in next.costs { next.scenes[id].time(cost) == scene.time(cost) }
  if @build == :today {
    prove next.archive == before.archive + before.fixes.values().filter(fix => fix.stage == :merged)
    prove every _, fix in next.fixes { fix.stage != :merged }
    proof baseline.shows_what_was_entered(next, id, next.scenes[id])
  }

  prove every other, kept in ready.scenes {
    other == id
      or identical(next.scenes.get(other), some(kept))
        and load_of(next, other, kept).exact_frame([])
          == load_of(ready, other, kept).exact_frame([])
  } by {
    if @original is none {
      forecast.new_scene_plays_no_part(ready, next, other, kept)
    } else {
      forecast.other_scenes_play_no_part(next, ready, other, kept)
    }
  }

  Entered { board: next, id }
}

fn put_scene(edit board: Board, original: (SceneId, Scene)?, scene: Scene) -> SceneId {
  (id, seen) = original else return board.add_scene(scene)
  board.replace_scene(id, seen, scene)
  id
}

pub fn SceneDraft.fixes_going_back(self, board: Board) -> List<Fix> {
  if @original is none { board.fixes_going_back() } else { [] }
}

// Times from today's build include every merged fix.
pub fn SceneDraft.fixes_left_out(self, board: Board) -> List<Fix> {
  if @build == :today { [] } else { board.fixes_leaving_out(@original.map(it => it.0)) }
}

// The time that the scene will show once it's saved.
pub fn SceneDraft.preview(self, board: Board) -> Int {
  name: Text = if @name.trim().is_blank() { "this scene" } else { @name }
  scene = SceneDraft { ..self, name }.finish(board)
  Entered { board: trial, id } = @entered(scene, board)
  load_of(trial, id, trial.scenes[id]).time([])
}
