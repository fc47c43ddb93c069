// A fix while it's being edited, when any of its fields may be blank or at odds with another.
import ./board { Board }
import ./fix { Cut, Days, Estimate, Fix, Loss, Measurement, Name, Percent, SceneId, Stage }
import ./forecast { Forecast }
import ./frame { CostId, FixId }
import ./time_entry { TimeEntry, allowed_times, entry_of }

pub table Direction | label: Str {
  takes_off         | "Takes off"
  adds              | "Adds"
}

pub data CutDraft {
  key row: Int,
  cost: CostId,
  // The estimate is one of these two fields. The other keeps its typing, but isn't shown or saved.
  direction: Direction = :takes_off,
  percent: Percent? = none,
  added: TimeEntry = TimeEntry {},
  before: TimeEntry = TimeEntry {},
  after: TimeEntry = TimeEntry {},
}

pub data FixDraft {
  title: Text = "",
  stage: Stage = :idea,
  cuts: List<CutDraft> = [],
  is_everywhere: Bool = true,
  scenes: List<SceneId> = [],
  days: Days? = 1,
  loss: Loss = :nothing,
  note: Text = "",
}

pub table Problem   | message: Str {
  no_title          | "Give the fix a title."
  no_cuts           | "Choose a cost for the fix to change."
  repeated_cost     | "A cost can be listed only once."
  no_estimate       | "Estimate how much each cost will change."
  not_a_time        | "A time has to be a number {allowed_times}."
  half_measured     | "A measurement needs both times, before and after."
  needs_measurement | "Enter each cost's time before and after, or keep the fix in Idea or Trying."
  no_scenes         | "Choose at least one scene."
  no_days           | "Say how many days of work it needs."
}

spec fn CutDraft.shows(self, cost: CostId, cut: Cut) -> Bool {
  (@cost, @before.time, @after.time) == (cost, cut.measurement?.before, cut.measurement?.after)
    and not (@before.is_refused() or @after.is_refused())
    and match cut.estimate {
      :takes_off(percent) => @direction == :takes_off and @percent == percent
      :adds(time) => @direction == :adds and @added.time == time
    }
}

// Whether the form says just what the fix does. This leaves out the title and the note.
spec fn FixDraft.shows(self, fix: Fix) -> Bool {
  (@stage, @loss) == (fix.stage, fix.loss)
    and @days == fix.days
    and (if @is_everywhere { fix.only_in is none } else { fix.only_in == @scenes })
    and @cuts.size == fix.cuts.size
    and every at in 0..@cuts.size { @cuts[at].shows(fix.cuts.key_at(at), fix.cuts.value_at(at)) }
}

fn row_for(row: Int, cost: CostId, cut: Cut) -> CutDraft {
  claim result.shows(cost, cut)

  (before, after) = (entry_of(cut.measurement?.before), entry_of(cut.measurement?.after))
  timed = CutDraft { row, cost, before, after }
  match cut.estimate {
    :takes_off(percent) => CutDraft { ..timed, percent }
    :adds(time) => CutDraft { ..timed, direction: :adds, added: entry_of(time) }
  }
}

pub fn draft_of(fix: Fix) -> FixDraft {
  claim result.shows(fix) and (result.title, result.note) == (fix.title, fix.note)

  var cuts = List<CutDraft>()
  for cost, cut in fix.cuts { cuts.push(row_for(cuts.size, cost, cut)) }

  FixDraft {
    title: fix.title,
    stage: fix.stage,
    cuts,
    is_everywhere: fix.only_in is none,
    scenes: fix.only_in else [],
    days: fix.days,
    loss: fix.loss,
    note: fix.note,
  }
}

// Adds a row for the first cost that doesn't have one.
pub fn FixDraft.add_cut(edit self, board: Board) {
  cost = board.costs.keys().first_where(id => not @cuts.any(cut => cut.cost == id)) else return
  row = (@cuts.map(cut => cut.row).max() else 0) + 1
  @cuts.push(CutDraft { row, cost })
}

pub fn FixDraft.set_scene(edit self, scene: SceneId, is_chosen: Bool) {
  @scenes.retain(other => other != scene)
  if is_chosen { @scenes.push(scene) }
}

fn CutDraft.measurement(self) -> Measurement? {
  if @before.is_refused() or @after.is_refused() { fail Problem.not_a_time }
  if @before.time is none and @after.time is none { return none }
  (some(before), some(after)) = (@before.time, @after.time) else fail Problem.half_measured
  Measurement { before, after }
}

fn CutDraft.estimate(self) -> Estimate {
  if @direction == :takes_off { return :takes_off(@percent else fail Problem.no_estimate) }
  if @added.is_refused() { fail Problem.not_a_time }
  :adds(@added.time else fail Problem.no_estimate)
}

pub fn CutDraft.finish(self) -> Cut { Cut { estimate: @estimate(), measurement: @measurement() } }

spec fn CutDraft.is_filled_in(self, stage: Stage) -> Bool {
  if @before.is_refused() or @after.is_refused() { return false }
  has_estimate = if @direction == :adds { @added.time is not none } else { @percent is not none }
  has_estimate and match (@before.time, @after.time) {
    (some(_), some(_)) => true
    (none, none) => stage == :idea or stage == :trying
    else => false
  }
}

pub fn FixDraft.finish(self) -> Fix {
  spec has_costs = not @cuts.is_empty() and every later in 0..@cuts.size {
    @cuts[later].is_filled_in(@stage)
      and every earlier in 0..later { @cuts[earlier].cost != @cuts[later].cost }
  }

  claim succeeds
    == (not @title.trim().is_blank()
      and has_costs
      and (@is_everywhere or not @scenes.is_empty())
      and @days is not none)

  // What's saved is what was typed.
  claim if succeeds {
    @shows(result) and (result.title, result.note) == (@title.trim(), @note.trim())
  }

  title = Name.of(@title.trim()) else fail Problem.no_title
  var cuts = Map<CostId, Cut>()
  for at, cut in @cuts {
    invariant cuts.size == at
      and every done in 0..at { @cuts[done].shows(cuts.key_at(done), cuts.value_at(done)) }

    if cuts.has(cut.cost) { fail Problem.repeated_cost }
    cuts[cut.cost] = cut.finish()
  }

  if cuts.is_empty() { fail Problem.no_cuts }
  if not @is_everywhere and @scenes.is_empty() { fail Problem.no_scenes }
  only_in: List<SceneId>? = if @is_everywhere { none } else { @scenes }
  days = @days else fail Problem.no_days
  fix = Fix { title, stage: @stage, cuts, only_in, days, loss: @loss, note: @note.trim() }
  if not fix.can_be_in(@stage) { fail Problem.needs_measurement }
  fix
}

// Opening a fix's form and saving it gives the same fix, but for any spaces around its title or
// note. The form asks first for a cost or a scene, if the fix has none.
pub proof fn saves_unchanged(fix: Fix) {
  require fix.can_be_in(fix.stage) and not fix.cuts.is_empty() and fix.only_in != []
  claim draft_of(fix).finish() == Fix { ..fix, title: fix.title.trim(), note: fix.note.trim() }

  spec draft = draft_of(fix)
  prove draft.finish().cuts.entry_list() == fix.cuts.entry_list()
}

// Saves a fix over the one that its form opened, or else as a new one.
pub fn save_fix(edit board: Board, original: (FixId, Fix)?, fix: Fix) -> ignorable FixId {
  (id, seen) = original else return board.add_fix(fix)
  board.replace_fix(id, seen, fix)
  id
}

// The board's forecast with the draft as a fix that's still to be merged, and that fix's id. It's
// none until the draft says enough to forecast from.
pub fn FixDraft.preview(self, board: Board, id: FixId?) -> (Forecast, FixId)? {
  fix = FixDraft { ..self, title: "Draft", stage: :idea, days: 0 }.finish() catch _ { return none }
  original: (FixId, Fix)? = if id is some(known) {
    (known, copy (try board.fixes.get(known)))
  } else {
    none
  }

  var trial = copy board
  saved = save_fix(edit trial, original, fix) catch _ { return none }
  (Forecast(trial), saved)
}
