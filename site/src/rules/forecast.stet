// A board, laid out for asking "what if?" many times. Each scene lists the effects that reach each
// of its costs, so a question doesn't have to search the fixes again.
import ./board { Board, Cost, Fps, Scene, only_moves, only_makes_room }
import ./fix { Cut, Estimate, Fix, SceneId }
import ./frame { CostId, FixId, Frame, Effect, Side, Time, Work, fits_at_best, frame_of }

pub data Load { key id: SceneId, name: Text, work: List<Work> }

pub data Forecast {
  // The longest frame that's on target.
  budget: Time,
  scenes: List<Load>,
  // The fixes that aren't merged yet.
  remaining: List<FixId>,
}

// A second's share for each frame, to the nearest hundredth of a millisecond. So 16.67 ms counts as
// 60 fps, as a profiler would have it.
pub fn budget_for(fps: Fps) -> Time {
  claim (result * fps - 100_000).abs() * 2 <= fps

  (100_000 + fps / 2) / fps
}

pub fn Forecast.new(board: Board) -> Forecast {
  claim result.budget == budget_for(board.target_fps)
  claim result.scenes.size == board.scenes.size
  claim every id, scene in board.scenes { result.scenes.has(load_of(board, id, scene)) }
  claim every id: FixId {
    result.remaining.has(id) == (board.fixes.get(id) is some(fix) and fix.stage != :merged)
  }

  Forecast {
    budget: budget_for(board.target_fps),
    scenes: board.scenes.map((id, scene) => load_of(board, id, scene)),
    remaining: board.fixes.keys().filter(id => board.fixes.get(id)?.stage != :merged),
  }
}

pub fn load_of(board: Board, id: SceneId, scene: Scene) -> Load {
  claim result.id == id and result.name == scene.name
  claim result.work.map(it => it.cost) == board.costs.keys()
  claim every it in result.work {
    board.costs.get(it.cost)?.side == it.side
      and it.time == (scene.times.get(it.cost)?.units else 0)
      and it.effects == effects_on(board.fixes, id, it.cost)
  }

  work = board.costs.map((cost, about) => Work {
    cost,
    side: about.side,
    time: scene.time(cost).units,
    effects: effects_on(board.fixes, id, cost),
  })

  Load { id, name: scene.name, work }
}

// The effects are in the order of the fixes, which matters to their rounding.
spec fn effects_in(fixes: [MapEntry<FixId, Fix>], scene: SceneId, cost: CostId) -> [Effect] {
  last = fixes.last() else return []
  earlier = effects_in(fixes[..fixes.size - 1], scene, cost)
  if not last.value.applies_to(scene) { return earlier }
  cut = last.value.cuts.get(cost) else return earlier
  earlier + [Effect(last.key, last.value.stage == :merged, cut.change_in(scene))]
}

fn effects_on(fixes: Map<FixId, Fix>, scene: SceneId, cost: CostId) -> List<Effect> {
  // Each effect is a fix's one change to this cost, so a measurement can't be counted beside its
  // estimate, or beside another measurement.
  claim every effect in result {
    fixes.get(effect.fix) is some(fix)
      and fix.applies_to(scene)
      and fix.cuts.get(cost) is some(cut)
      and effect == Effect(effect.fix, fix.stage == :merged, cut.change_in(scene))
  }

  claim every later in 0..result.size {
    every earlier in 0..later { result[earlier].fix != result[later].fix }
  }

  claim every id, fix in fixes {
    if fix.applies_to(scene) and fix.cuts.has(cost) { result.any(effect => effect.fix == id) }
  }

  claim result.size <= fixes.size
  claim result == effects_in(fixes.entry_list(), scene, cost)

  var effects = List<Effect>()
  for id, fix in fixes {
    if fix.applies_to(scene) and fix.cuts.get(cost) is some(cut) {
      effects.push(Effect(id, fix.stage == :merged, cut.change_in(scene)))
    }
  }

  effects
}

pub spec fn Load.exact_side(self, side: Side, tried: [FixId]) -> Int {
  frame.exact_side(@work, side, tried)
}

pub spec fn Load.exact_frame(self, tried: [FixId]) -> (Int, Int) {
  (@exact_side(:logic, tried), @exact_side(:drawing, tried))
}

pub spec fn Load.exact_time(self, tried: [FixId]) -> Int { frame.exact_time(@work, tried) }

// The frame with every merged fix, and with those that are `tried` as well.
pub fn Load.frame(self, tried: [FixId]) -> Frame {
  claim (result.logic, result.drawing) == @exact_frame(tried)
  claim every side: Side {
    result.on(side) == @work.filter(it => it.side == side).sum(it => it.time_with(tried))
  }

  frame_of(@work, tried)
}

pub fn Load.time(self, tried: [FixId]) -> Int {
  claim result == @exact_time(tried)

  @frame(tried).time()
}

// Enough added time could overflow a side's sum, so the proofs that timing can't crash stop at this
// size. Nothing refuses a larger board.
pub spec fn is_of_proved_size(board: Board) -> Bool {
  board.costs.size <= frame.max_timed and board.fixes.size <= frame.max_timed
}

// `never panics` takes no condition, so it's claimed of this function, which times every scene as
// the page does. Nothing needs to call it.
pub fn timing_cannot_crash(board: Board, tried: [FixId]) {
  proved require is_of_proved_size(board)
  claim never panics

  for scene in Forecast(board).scenes {
    prove scene.work.size <= frame.max_timed
    prove every it in scene.work { it.effects.size <= frame.max_timed }
    proof frame.costs_are_small(scene.work, :logic, tried, tried)
    proof frame.costs_are_small(scene.work, :drawing, tried, tried)
    _ = (scene.frame(tried), scene.time(tried))
  }
}

// A side's time as it was entered, before any fix.
pub fn Load.entered(self, side: Side) -> Int {
  @work.filter(it => it.side == side).sum(it => it.time)
}

pub fn Forecast.adds_time(self, fix: FixId) -> Bool {
  @scenes.any(scene => frame.adds_time(scene.work, fix))
}

// How far the scene is from its target, which is 0 once it's there.
pub fn Forecast.overrun(self, scene: Load, tried: [FixId]) -> Int {
  claim result == max(scene.exact_time(tried) - @budget, 0)

  max(scene.time(tried) - @budget, 0)
}

pub fn Forecast.on_target(self, tried: [FixId]) -> List<SceneId> {
  claim result.size == @scenes.count(scene => scene.exact_time(tried) <= @budget)
  claim every id: SceneId {
    result.has(id) == any scene in @scenes { scene.id == id and scene.exact_time(tried) <= @budget }
  }

  @scenes.filter(scene => scene.time(tried) <= @budget).map(scene => scene.id)
}

pub spec fn Forecast.exact_reach(self, tried: [FixId]) -> Int {
  @scenes.count(scene => scene.exact_time(tried) <= @budget)
}

// How many scenes would be on target.
pub fn Forecast.reached(self, tried: [FixId]) -> Int {
  claim result == @exact_reach(tried)

  @scenes.count(scene => scene.time(tried) <= @budget)
}

// No list reaches more than this, if it has all of the `fewest` fixes and only some of the `most`.
pub fn Forecast.reached_at_best(self, fewest: [FixId], most: [FixId]) -> Int {
  proved require every fix in fewest { most.has(fix) }

  @scenes.count(scene => fits_at_best(scene.work, @budget, fewest, most))
}

// How many scenes would be slow, and by how much in all.
pub fn Forecast.still_to_gain(self, tried: [FixId]) -> (Int, Int) {
  overruns = @scenes.map(scene => @overrun(scene, tried))
  (overruns.count(over => over > 0), overruns.sum())
}

pub fn Forecast.names(self, scenes: [SceneId]) -> List<Text> {
  @scenes.filter(scene => scenes.has(scene.id)).map(scene => scene.name)
}

// A fix that cuts nothing on a scene's slower side saves none of its frame time, and leaves that as
// it was unless it adds time.
pub proof fn no_credit_for_the_faster_side(
  board: Board,
  id: SceneId,
  scene: Scene,
  fix: FixId,
  slower: Side,
) {
  require load_of(board, id, scene).exact_side(slower, [])
    == load_of(board, id, scene).exact_time([])
  require board.fixes.get(fix) is some(found)
    and every cost, _ in found.cuts { board.costs.get(cost)?.side != slower }

  spec load = load_of(board, id, scene)
  claim load.exact_time([fix]) >= load.exact_time([])
  claim frame.adds_time(load.work, fix) or load.exact_time([fix]) == load.exact_time([])

  frame.faster_side_earns_nothing(load.work, slower, [fix])
}

// A fix leaves a side's time alone in every scene, unless it cuts a cost on that side.
pub proof fn other_side_keeps_its_time(board: Board, fix: FixId, other: Side) {
  require board.fixes.get(fix) is some(found)
    and every cost, _ in found.cuts { board.costs.get(cost)?.side != other }
  claim every load in Forecast(board).scenes {
    load.exact_side(other, [fix]) == load.exact_side(other, [])
  }

  prove every id, scene in board.scenes {
    load_of(board, id, scene).exact_side(other, [fix])
      == load_of(board, id, scene).exact_side(other, [])
  } by {
    frame.untouched_side_keeps_its_time(load_of(board, id, scene).work, other, [fix])
  }
}

// A scene's load doesn't depend on the board's other scenes.
pub proof fn other_scenes_play_no_part(board: Board, other: Board, id: SceneId, scene: Scene) {
  require identical(board.costs, other.costs) and identical(board.fixes, other.fixes)
  claim identical(load_of(board, id, scene), load_of(other, id, scene))
}

// Adding a scene changes no other scene's load. `add_scene` claims what this requires.
pub proof fn new_scene_plays_no_part(before: Board, after: Board, id: SceneId, scene: Scene) {
  require identical(after.costs, before.costs) and before.scenes.has(id)
  require only_makes_room(before.fixes.entry_list(), after.fixes.entry_list(), before.scenes.keys())
  claim load_of(after, id, scene).exact_frame([]) == load_of(before, id, scene).exact_frame([])

  spec (was, now) = (load_of(before, id, scene), load_of(after, id, scene))
  prove every at in 0..now.work.size {
    now.work[at].time_with([]) == was.work[at].time_with([])
  } by {
    effects_with_room(
      before.fixes.entry_list(),
      after.fixes.entry_list(),
      before.scenes.keys(),
      id,
      now.work[at].cost,
    )
  }

  frame.same_costs_same_frame(now.work, [], was.work, [])
}

proof fn effects_with_room(
  before: [MapEntry<FixId, Fix>],
  after: [MapEntry<FixId, Fix>],
  scenes: List<SceneId>,
  scene: SceneId,
  cost: CostId,
) {
  require only_makes_room(before, after, scenes) and scenes.has(scene)
  claim effects_in(after, scene, cost) == effects_in(before, scene, cost)

  if before.size > 0 {
    effects_with_room(before[..before.size - 1], after[..after.size - 1], scenes, scene, cost)
  }
}

// Whatever has been done to a board, no estimate plays a part in today's times.
pub proof fn today_rests_on_no_guess(board: Board, id: SceneId, scene: Scene, guess: Estimate) {
  require board.scenes.has(id)
  claim every work in load_of(board, id, scene).work {
    every effect in work.effects {
      not effect.is_merged
        or board.fixes.get(effect.fix)?.cuts.get(work.cost) is some(cut)
          and effect == Effect(effect.fix, true, Cut { ..cut, estimate: guess }.change_in(id))
    }
  }
}

// A scene's own measurement changes no other scene.
pub proof fn own_measurement_stays_there(cut: Cut, measured: Cut, own: SceneId, other: SceneId) {
  require own != other
    and (measured.estimate, measured.other_scenes) == (cut.estimate, cut.other_scenes)
  require every scene: SceneId {
    scene == own or measured.in_scenes.get(scene) == cut.in_scenes.get(scene)
  }

  claim measured.change_in(other) == cut.change_in(other)
}

// Merging a fix gives each scene just the frame that was forecast for it. `move_fix` claims what
// this requires.
pub proof fn merge_comes_true(before: Board, after: Board, fix: FixId, id: SceneId, scene: Scene) {
  require identical(after.costs, before.costs)
    and only_moves(before.fixes.entry_list(), after.fixes.entry_list(), fix, :merged)

  spec promised = load_of(before, id, scene)
  spec merged = load_of(after, id, scene)
  claim merged.exact_frame([]) == promised.exact_frame([fix])

  prove every at in 0..merged.work.size {
    merged.work[at].time_with([]) == promised.work[at].time_with([fix])
  } by {
    merged_effects(
      before.fixes.entry_list(),
      after.fixes.entry_list(),
      fix,
      id,
      merged.work[at].cost,
    )
    frame.same_effects_same_time(merged.work[at], [], promised.work[at], [fix])
  }

  frame.same_costs_same_frame(merged.work, [], promised.work, [fix])
}

proof fn merged_effects(
  before: [MapEntry<FixId, Fix>],
  after: [MapEntry<FixId, Fix>],
  fix: FixId,
  scene: SceneId,
  cost: CostId,
) {
  require only_moves(before, after, fix, :merged)
  claim frame.count_alike(effects_in(after, scene, cost), [], effects_in(before, scene, cost), [
    fix,
  ])

  if before.size > 0 {
    merged_effects(before[..before.size - 1], after[..after.size - 1], fix, scene, cost)
  }
}
