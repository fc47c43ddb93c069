// A fix while it's being edited, when any of its fields may be blank or at odds with another.
import ./board { Board, new_scene_effect }
import ./fix { Cut, Days, Estimate, Fix, Loss, Measurement, Name, Percent, SceneId, Stage }
import ./forecast { Forecast }
import ./frame { CostId, FixId }
import ./mismatch { Mismatch, mismatches }
import ./time_entry { TimeEntry, allowed_times, entry_of }

pub table Direction | label: Str {
  takes_off         | "Takes off"
  adds              | "Adds"
}

// The two fields of a measurement.
pub data Timing { before: TimeEntry = TimeEntry {}, after: TimeEntry = TimeEntry {} }

pub data CutDraft {
  key row: Int,
  cost: CostId,
  // The estimate is one of these two fields. The other keeps its typing, but isn't shown or saved.
  direction: Direction = :takes_off,
  percent: Percent? = none,
  added: TimeEntry = TimeEntry {},
  other_scenes: Timing = Timing {},
  // A scene that's unticked keeps its typing here, but that isn't shown or saved.
  in_scenes: Map<SceneId, Timing> = Map(),
}

pub data FixDraft {
  title: Text = "",
  stage: Stage = :idea,
  cuts: List<CutDraft> = [],
  is_everywhere: Bool = true,
  scenes: List<SceneId> = [],
  days: Days? = 1,
  loss: Loss = :nothing,
  note: Text = "",
}

pub table Problem   | message: Str {
  no_title          | "Give the fix a title."
  no_cuts           | "Choose a cost for the fix to change."
  repeated_cost     | "A cost can be listed only once."
  no_estimate       | "Estimate how much each cost will change."
  not_a_time        | "A time has to be a number {allowed_times}."
  half_measured     | "A measurement needs both times, before and after."
  needs_measurement | "There's no measurement. Enter each cost's time before and after, in each scene or for Other scenes, or keep the fix in Idea or Trying."
  no_scenes         | "Choose at least one scene."
  no_days           | "Say how many days of work it needs."
}

// A problem with one measurement, in one of the form's rows. It has no scene if it's the one for
// Other scenes.
pub data SceneProblem { row: Int, cost: CostId, scene: SceneId?, problem: Problem }

pub fn Timing.is_whole(self) -> Bool { @before.time is not none and @after.time is not none }

spec fn Timing.is_blank(self) -> Bool { @shows(none) }

spec fn Timing.shows(self, measurement: Measurement?) -> Bool {
  (@before.time, @after.time) == (measurement?.before, measurement?.after)
    and not (@before.is_refused() or @after.is_refused())
}

fn timing_of(measurement: Measurement?) -> Timing {
  claim result.shows(measurement)

  Timing { before: entry_of(measurement?.before), after: entry_of(measurement?.after) }
}

pub fn CutDraft.timing_in(self, scene: SceneId) -> Timing { @in_scenes.get(scene) else Timing {} }

// Whether the fields have a measurement for Other scenes, or else for each of the fix's `scenes`.
pub fn CutDraft.is_measured(self, scenes: [SceneId]) -> Bool {
  @other_scenes.is_whole()
    or not scenes.is_empty() and scenes.all(scene => @timing_in(scene).is_whole())
}

// A row that's been emptied is forgotten, so that it doesn't count as a change to the form.
pub fn CutDraft.set_timing(edit self, scene: SceneId, take timing: Timing) {
  claim @timing_in(scene) == timing
  claim every other: SceneId {
    other == scene or @timing_in(other) == (old self).timing_in(other)
  }

  claim identical(self, CutDraft { ..old self, in_scenes: @in_scenes })

  if timing == (Timing {}) {
    @in_scenes.retain((other, _) => other != scene)
  } else {
    @in_scenes[scene] = timing
  }
}

// The scenes that have a row for a measurement of their own.
pub fn FixDraft.chosen_scenes(self, board: Board) -> List<SceneId> {
  claim every scene: SceneId {
    result.has(scene) == (board.scenes.has(scene) and (@is_everywhere or @scenes.has(scene)))
  }

  board.scenes.keys().filter(scene => @is_everywhere or @scenes.has(scene))
}

spec fn CutDraft.shows(self, cost: CostId, cut: Cut, scenes: [SceneId]) -> Bool {
  @cost == cost
    and @other_scenes.shows(cut.other_scenes)
    and (every scene in scenes { @timing_in(scene).shows(cut.in_scenes.get(scene)) })
    and match cut.estimate {
      :takes_off(percent) => @direction == :takes_off and @percent == percent
      :adds(time) => @direction == :adds and @added.time == time
    }
}

// Whether the form says just what the fix does in these scenes. This leaves out the title and the
// note.
spec fn FixDraft.shows(self, fix: Fix, scenes: [SceneId]) -> Bool {
  (@stage, @loss) == (fix.stage, fix.loss)
    and @days == fix.days
    and (if @is_everywhere { fix.only_in is none } else { fix.only_in == @scenes })
    and @cuts.size == fix.cuts.size
    and every at in 0..@cuts.size {
      @cuts[at].shows(fix.cuts.key_at(at), fix.cuts.value_at(at), scenes)
    }
}

fn row_for(row: Int, cost: CostId, cut: Cut) -> CutDraft {
  claim every scenes: List<SceneId> { result.shows(cost, cut, scenes) }

  var timed = CutDraft { row, cost, other_scenes: timing_of(cut.other_scenes) }
  for scene, own in cut.in_scenes { timed.in_scenes[scene] = timing_of(own) }
  match cut.estimate {
    :takes_off(percent) => CutDraft { ..timed, percent }
    :adds(time) => CutDraft { ..timed, direction: :adds, added: entry_of(time) }
  }
}

pub fn draft_of(fix: Fix) -> FixDraft {
  claim every scenes: List<SceneId> { result.shows(fix, scenes) }
  claim (result.title, result.note) == (fix.title, fix.note)

  var cuts = List<CutDraft>()
  for cost, cut in fix.cuts { cuts.push(row_for(cuts.size, cost, cut)) }

  FixDraft {
    title: fix.title,
    stage: fix.stage,
    cuts,
    is_everywhere: fix.only_in is none,
    scenes: fix.only_in else [],
    days: fix.days,
    loss: fix.loss,
    note: fix.note,
  }
}

// Adds a row for the first cost that doesn't have one.
pub fn FixDraft.add_cut(edit self, board: Board) {
  cost = board.costs.keys().first_where(id => not @cuts.any(cut => cut.cost == id)) else return
  row = (@cuts.map(cut => cut.row).max() else 0) + 1
  @cuts.push(CutDraft { row, cost })
}

pub fn FixDraft.set_scene(edit self, scene: SceneId, is_chosen: Bool) {
  @scenes.retain(other => other != scene)
  if is_chosen { @scenes.push(scene) }
}

fn Timing.finish(self) -> Measurement? {
  claim succeeds == (@is_whole() or @is_blank())
  claim if succeeds { @shows(result) }

  if @before.is_refused() or @after.is_refused() { fail Problem.not_a_time }
  if @before.time is none and @after.time is none { return none }
  (some(before), some(after)) = (@before.time, @after.time) else fail Problem.half_measured
  Measurement { before, after }
}

fn CutDraft.estimate(self) -> Estimate {
  if @direction == :takes_off { return :takes_off(@percent else fail Problem.no_estimate) }
  if @added.is_refused() { fail Problem.not_a_time }
  :adds(@added.time else fail Problem.no_estimate)
}

fn CutDraft.finish(self, scenes: [SceneId]) -> Cut {
  claim succeeds == @is_filled_in(:idea, scenes)
  claim if succeeds {
    @shows(@cost, result, scenes) and every scene, _ in result.in_scenes { scenes.has(scene) }
  }

  var cut = Cut { estimate: @estimate() }
  cut.other_scenes = @other_scenes.finish() catch :half_measured {
    fail SceneProblem { row: @row, cost: @cost, scene: none, problem: :half_measured }
  }

  for scene in scenes {
    own = @timing_in(scene).finish() catch problem {
      fail SceneProblem { row: @row, cost: @cost, scene, problem }
    }

    if own is some(taken) { cut.in_scenes[scene] = taken }
  }

  cut
}

spec fn CutDraft.is_filled_in(self, stage: Stage, scenes: [SceneId]) -> Bool {
  has_estimate = if @direction == :adds { @added.time is not none } else { @percent is not none }
  has_estimate
    and (@other_scenes.is_whole() or @other_scenes.is_blank())
    and (every scene in scenes { @timing_in(scene).is_whole() or @timing_in(scene).is_blank() })
    and (stage == :idea
      or stage == :trying
      or @other_scenes.is_whole()
      or scenes.size > 0 and every scene in scenes { @timing_in(scene).is_whole() })
}

pub fn FixDraft.finish(self, board: Board) -> Fix {
  spec rows = @chosen_scenes(board)
  spec has_costs = not @cuts.is_empty() and every later in 0..@cuts.size {
    @cuts[later].is_filled_in(@stage, rows)
      and every earlier in 0..later { @cuts[earlier].cost != @cuts[later].cost }
  }

  claim succeeds
    == (not @title.trim().is_blank()
      and has_costs
      and (@is_everywhere or not @scenes.is_empty())
      and @days is not none)

  // What's saved is what was typed.
  claim if succeeds {
    @shows(result, rows) and (result.title, result.note) == (@title.trim(), @note.trim())
  }

  // A scene that the fix is saved without keeps no measurement.
  claim if succeeds {
    every _, cut in result.cuts {
      every scene, _ in cut.in_scenes { rows.has(scene) }
    }
  }

  scenes = @chosen_scenes(board)
  title = Name.of(@title.trim()) else fail Problem.no_title
  var cuts = Map<CostId, Cut>()
  for at, cut in @cuts {
    invariant cuts.size == at and every done in 0..at {
      @cuts[done].shows(cuts.key_at(done), cuts.value_at(done), scenes)
    }

    if cuts.has(cut.cost) { fail Problem.repeated_cost }
    cuts[cut.cost] = cut.finish(scenes)
  }

  if cuts.is_empty() { fail Problem.no_cuts }
  if not @is_everywhere and @scenes.is_empty() { fail Problem.no_scenes }
  only_in: List<SceneId>? = if @is_everywhere { none } else { @scenes }
  days = @days else fail Problem.no_days
  if @stage.needs_measurement
      and @cuts.first_where(cut => not cut.is_measured(scenes)) is some(cut) {
    scene = scenes.first_where(it => not cut.timing_in(it).is_whole())
    fail SceneProblem { row: cut.row, cost: cut.cost, scene, problem: :needs_measurement }
  }

  Fix { title, stage: @stage, cuts, only_in, days, loss: @loss, note: @note.trim() }
}

// Opening a fix's form and saving it gives the same fix, but for any spaces around its title or
// note. The form asks first for a cost or a scene, if the fix has none, and for a measurement if
// the fix's last ones went with the board's last scene.
pub proof fn saves_unchanged(board: Board, id: FixId, fix: Fix) {
  require identical(board.fixes.get(id), some(fix))
    and not fix.cuts.is_empty()
    and fix.only_in != []
  require not board.scenes.is_empty() or new_scene_effect(fix) == :unchanged
  claim draft_of(fix).finish(board) == Fix { ..fix, title: fix.title.trim(), note: fix.note.trim() }

  spec draft = draft_of(fix)
  spec rows = draft.chosen_scenes(board)
  prove draft.shows(fix, rows)
  prove every at in 0..draft.cuts.size { draft.cuts[at].is_filled_in(fix.stage, rows) }

  // So the form asks for no other figure, whichever way each cost was measured.
  prove draft.finish(board) succeeds

  spec saved = draft.finish(board)
  prove every at in 0..fix.cuts.size { saved.cuts.value_at(at) == fix.cuts.value_at(at) } by {
    shows_one_cut(draft.cuts[at], saved.cuts.value_at(at), fix.cuts.value_at(at), rows)
  }
}

proof fn shows_one_cut(row: CutDraft, cut: Cut, other: Cut, scenes: [SceneId]) {
  require row.shows(row.cost, cut, scenes) and every scene, _ in cut.in_scenes { scenes.has(scene) }
  require row.shows(row.cost, other, scenes)
    and every scene, _ in other.in_scenes { scenes.has(scene) }
  claim cut == other
}

// Saves a fix over the one that its form opened, or else as a new one.
pub fn save_fix(edit board: Board, original: (FixId, Fix)?, fix: Fix) -> ignorable FixId {
  (id, seen) = original else return board.add_fix(fix)
  board.replace_fix(id, seen, fix)
  id
}

pub data FixPreview {
  // The board's forecast, with the draft as a fix that's still to be merged.
  forecast: Forecast,
  // The draft's id in that forecast.
  id: FixId,
  // What the fix would warn of at the draft's stage.
  mismatches: List<Mismatch>,
}

// It's none until the draft says enough to forecast from.
pub fn FixDraft.preview(self, board: Board, id: FixId?) -> FixPreview? {
  fix = FixDraft { ..self, title: "Draft", stage: :idea, days: 0 }.finish(board) catch _ {
    return none
  }

  original: (FixId, Fix)? = if id is some(known) {
    (known, copy (try board.fixes.get(known)))
  } else {
    none
  }

  var trial = copy board
  saved = save_fix(edit trial, original, fix) catch _ { return none }
  forecast = Forecast(trial)
  found = mismatches(forecast, saved, Fix { ..fix, stage: @stage })
  FixPreview { forecast, id: saved, mismatches: found }
}
