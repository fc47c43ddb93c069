// All that a team has entered, and the changes that they can make to it. Nothing here is worked out
// from anything else: merging a fix leaves the scenes' times as they were entered.
import json { Json }
import ./fix { Cut, Fix, Ms, Name, SceneId, Stage, Tenths }
import ./first_layout { BoardV1 }
import ./frame { CostId, FixId, Side }

pub type Fps = Int where 1 <= it <= 1000, "must be a whole number from 1 to 1000"

pub data Cost { name: Name, side: Side }
pub data Scene { name: Name, times: Map<CostId, Ms> }

pub table Refusal   | message: Str {
  gone              | "That has been deleted, perhaps in another tab."
  changed           | "Another tab has changed this since you opened it. Cancel, and open it again."
  merged_changed    | "Another tab has changed the merged fixes. Check the form, and save again."
  new_baseline      | "Another tab has started a new baseline, so these times must now include the fixes that it archived. Check them, and save again."
  unknown_cost      | "One of its costs has been deleted, perhaps in another tab."
  needs_measurement | "A fix has to be measured before it can be in Measured or Merged."
  cost_in_use       | "A cost can't be deleted while a fix acts on it."
}

Refusal is Shown {
  fn text(self) -> Text { @message }
}

pub type Board {
  pub project: Text,
  pub target_fps: Fps,
  pub readonly costs: Map<CostId, Cost>,
  pub readonly scenes: Map<SceneId, Scene>,
  pub readonly fixes: Map<FixId, Fix>,
  // Fixes that were merged before the scenes' times were taken. They're kept for their notes.
  pub readonly archive: List<Fix> = [],
  next_id: Int,
}
  // Nothing is in Measured or Merged on a guess, so the current frame times never rest on one.
  // allow(slow-guard): A forecast goes through every fix's costs in every scene too.
  claim every _, fix in @fixes {
    if fix.stage == :measured or fix.stage == :merged {
      not fix.cuts.is_empty() and every _, cut in fix.cuts {
        cut.measurement is not none
          or every scene, _ in @scenes { cut.in_scenes.has(scene) or not fix.applies_to(scene) }
      }
    }
  }
  // Only costs and scenes that are on the board are named, so a new one inherits no time or fix.
  claim every _, fix in @fixes {
    every cost, _ in fix.cuts { @costs.has(cost) }
  }
  claim every _, fix in @fixes {
    if fix.only_in is some(chosen) {
      every scene in chosen { @scenes.has(scene) }
    }
  }
  claim every _, scene in @scenes {
    every cost, _ in scene.times { @costs.has(cost) }
  }
  // A fix has measurements only for scenes that are on the board, and that it applies to.
  claim every _, fix in @fixes {
    every _, cut in fix.cuts {
      every scene, _ in cut.in_scenes { @scenes.has(scene) and fix.applies_to(scene) }
    }
  }
  // Ids aren't used twice, so nothing new replaces something old.
  claim every id, _ in @costs { Int(id) < @next_id }
  claim every id, _ in @scenes { Int(id) < @next_id }
  claim every id, _ in @fixes { Int(id) < @next_id }

pub Board is Json {
  is_saved = true
  version = 2

  // The first layout allowed a few things that this one doesn't. None of them counted toward any
  // figure, so such a board is mended and not refused.
  fn upgrade(take old: BoardV1) -> Board {
    var board = Board {
      project: old.project,
      target_fps: old.target_fps,
      costs: old.costs,
      scenes: Map(),
      fixes: Map(),
      archive: old.archive,
      next_id: old.next_id,
    }

    for id, scene in old.scenes { board.scenes[id] = scene.within(board.costs) }
    for id, fix in old.fixes {
      stage = if fix.stage.needs_measurement and fix.cuts.is_empty() {
        Stage.trying
      } else {
        fix.stage
      }

      board.fixes[id] = Fix { ..fix_within(fix, board.scenes), stage }
    }

    board
  }
}

pub fn Board.new(project: Str, target_fps: Fps) -> Board {
  Board { project, target_fps, costs: Map(), scenes: Map(), fixes: Map(), next_id: 1 }
}

pub fn Scene.time(self, cost: CostId) -> Ms { @times.get(cost) else 0 }

// A form may still name a cost or a scene that another tab has deleted. These two leave it out.
fn Scene.within(self, costs: Map<CostId, Cost>) -> Scene {
  Scene { name: @name, times: @times.filter((cost, _) => costs.has(cost)) }
}

fn fix_within(fix: Fix, scenes: Map<SceneId, Scene>) -> Fix {
  claim is_within(result, fix, scenes)

  var kept = Fix {
    ..fix,
    only_in: fix.only_in.map(chosen => chosen.filter(scene => scenes.has(scene))),
  }

  for _, edit cut in kept.cuts {
    cut.in_scenes.retain((scene, _) => scenes.has(scene) and fix.applies_to(scene))
  }

  kept
}

spec fn is_within(kept: Fix, fix: Fix, scenes: Map<SceneId, Scene>) -> Bool {
  identical(kept, Fix { ..fix, only_in: kept.only_in, cuts: kept.cuts })
    and (kept.only_in is none) == (fix.only_in is none)
    and (if kept.only_in is some(chosen) {
      every scene: SceneId {
        chosen.has(scene) == (scenes.has(scene) and fix.applies_to(scene))
      }
    })
    and kept.cuts.keys() == fix.cuts.keys()
    and every cost, cut in kept.cuts {
      fix.cuts.get(cost) is some(given)
        and (cut.estimate, cut.measurement) == (given.estimate, given.measurement)
        and every scene: SceneId {
          if scenes.has(scene) and fix.applies_to(scene) {
            cut.in_scenes.get(scene) == given.in_scenes.get(scene)
          } else {
            not cut.in_scenes.has(scene)
          }
        }
    }
}

// Whether `held` is the scene or fix that was `given`, as far as this board's costs and scenes go.
pub spec fn Board.holds_scene(self, held: Scene, given: Scene) -> Bool {
  held.name == given.name
    and every cost, _ in @costs { held.times.get(cost) == given.times.get(cost) }
}

spec fn Board.holds_fix(self, held: Fix, given: Fix) -> Bool {
  held == Fix { ..given, only_in: held.only_in, cuts: held.cuts }
    and (every cost, _ in held.cuts { given.cuts.has(cost) })
    and (every cost, cut in given.cuts {
      held.cuts.get(cost) is some(kept) and @holds_cut(kept, cut, given)
    })
    and (held.only_in is none) == (given.only_in is none)
    and every scene, _ in @scenes { held.applies_to(scene) == given.applies_to(scene) }
}

spec fn Board.holds_cut(self, held: Cut, given: Cut, fix: Fix) -> Bool {
  (held.estimate, held.measurement) == (given.estimate, given.measurement)
    and every scene, _ in @scenes {
      not fix.applies_to(scene) or held.in_scenes.get(scene) == given.in_scenes.get(scene)
    }
}

proof fn holds_alike(board: Board, held: Fix, same: Fix, given: Fix) {
  require held == same and board.holds_fix(same, given)
  claim board.holds_fix(held, given)

  prove every cost, _ in given.cuts { held.cuts.get(cost) == same.cuts.get(cost) }
}

// Whether a scene is as it was `seen`, but for any cost that has been deleted since.
pub spec fn Board.still_has(self, id: SceneId, seen: Scene) -> Bool {
  @scenes.get(id) == seen.within(@costs)
}

spec fn Board.accepts(self, fix: Fix) -> Bool {
  fix.can_be_in(fix.stage, @scenes_for(fix)) and every cost, _ in fix.cuts { @costs.has(cost) }
}

// The scenes that a fix applies to, in the board's order.
pub fn Board.scenes_for(self, fix: Fix) -> List<SceneId> {
  claim every scene: SceneId {
    result.has(scene) == (@scenes.has(scene) and fix.applies_to(scene))
  }

  @scenes.keys().filter(scene => fix.applies_to(scene))
}

pub fn Board.costs_by_side(self) -> List<CostId> {
  @costs.keys().sorted_by(id => @costs.get(id)?.side == :drawing)
}

pub fn Board.merged(self) -> Map<FixId, Fix> { @fixes.filter((_, fix) => fix.stage == :merged) }

pub fn Board.days_for(self, fixes: [FixId]) -> Tenths {
  fixes.filter_map(id => @fixes.get(id)?.days).sum(days => days)
}

fn Board.take_id(edit self) -> Int {
  @next_id += 1
  @next_id - 1
}

// This version of the board, for Undo or Redo to put in place of `current`. The ids that `current`
// has given out stay used, since a form or a What if may still hold one.
pub fn Board.in_place_of(self, current: Board) -> Board {
  claim identical(result, Board { ..self, next_id: result.next_id })
  claim result.next_id >= current.next_id

  Board { ..copy self, next_id: max(@next_id, current.next_id) }
}

spec fn Board.starts_from(self, first_id: Int) -> Bool {
  @next_id >= first_id
    and (every id, _ in @costs { Int(id) >= first_id })
    and (every id, _ in @scenes { Int(id) >= first_id })
    and (every id, _ in @fixes { Int(id) >= first_id })
}

spec fn Board.parts(self) -> Int { @costs.size + @scenes.size + @fixes.size }

// Puts another board here, such as an imported one.
pub fn Board.replace_with(edit self, next: Board) {
  // A form or a What if may still hold an id, so none comes to mean something else.
  claim @starts_from(old @next_id)

  // Only its parts take ids, so a file can't use them all up.
  claim @next_id == old @next_id + next.parts()

  self = next.renumbered(@next_id)
}

// Whether two boards differ only in their ids.
pub fn Board.is_like(self, other: Board) -> Bool { @renumbered(1) == other.renumbered(1) }

fn Board.renumbered(self, first_id: Int) -> Board {
  claim result.starts_from(first_id) and result.next_id == first_id + @parts()

  var board = Board { ..Board(@project, @target_fps), next_id: first_id }
  var costs = Map<CostId, CostId>(), scenes = Map<SceneId, SceneId>()
  for at, it in @costs.entry_list() {
    invariant board.starts_from(first_id) and board.next_id == first_id + at

    costs[it.key] = board.add_cost(it.value)
  }

  for at, it in @scenes.entry_list() {
    invariant board.starts_from(first_id) and board.next_id == first_id + @costs.size + at

    scenes[it.key] = board.add_scene(Scene { ..it.value, times: rekeyed(it.value.times, costs) })
  }

  for fix in @fixes.values() { board.put_fix(with_ids(fix, costs, scenes)) }

  board.archive = @archive.map(fix => with_ids(fix, costs, scenes))
  board
}

// These two leave out a cost or a scene that has been deleted, which only the archive can name.
fn with_ids(fix: Fix, costs: Map<CostId, CostId>, scenes: Map<SceneId, SceneId>) -> Fix {
  only_in = fix.only_in.map(chosen => chosen.filter_map(scene => scenes.get(scene)))
  var cuts = rekeyed(fix.cuts, costs)
  for _, edit cut in cuts { cut.in_scenes = rekeyed(cut.in_scenes, scenes) }
  Fix { ..fix, cuts, only_in }
}

fn rekeyed<Id: Key + Copy + Owned, T: Copy + Owned>(
  by_id: Map<Id, T>,
  new_ids: Map<Id, Id>,
) -> Map<Id, T> {
  var renamed = Map<Id, T>()
  for was, value in by_id {
    if new_ids.get(was) is some(id) { renamed[id] = value }
  }

  renamed
}

pub fn Board.add_cost(edit self, take cost: Cost) -> ignorable CostId {
  claim @costs.get(result) == cost and not (old @costs).has(result)
  claim every id, other in old @costs { @costs.get(id) == other }

  // A new cost takes no time until someone enters one.
  claim every _, scene in @scenes { not scene.times.has(result) }
  claim identical(self, Board { ..old self, costs: @costs, next_id: @next_id })

  id = CostId(@take_id())
  @costs[id] = cost
  id
}

pub fn Board.replace_cost(edit self, id: CostId, take cost: Cost) {
  claim succeeds == old @costs.has(id)
  claim if fails { identical(self, old self) } else { @costs.get(id) == cost }
  claim every other, kept in old @costs { other == id or @costs.get(other) == kept }
  claim identical(self, Board { ..old self, costs: @costs })

  if not @costs.has(id) { fail Refusal.gone }
  @costs[id] = cost
}

pub fn Board.remove_cost(edit self, id: CostId) {
  claim if fails { identical(self, old self) } else { not @costs.has(id) }
  claim every other, cost in old @costs { other == id or @costs.get(other) == cost }
  claim identical(self, Board { ..old self, costs: @costs, scenes: @scenes })
  claim every scene_id, scene in old @scenes {
    @scenes.get(scene_id) is some(kept)
      and every cost, time in scene.times { cost == id or kept.times.get(cost) == time }
  }

  if @fixes.any((_, fix) => fix.cuts.has(id)) { fail Refusal.cost_in_use }
  @costs.retain((other, _) => other != id)
  for _, edit scene in @scenes { scene.times.retain((other, _) => other != id) }
}

// Whether all that differs between two lists of fixes is in those which can't reach a new scene.
// The merged ones are now for just these `scenes`, and the others are in Trying.
pub spec fn only_makes_room(
  before: [MapEntry<FixId, Fix>],
  after: [MapEntry<FixId, Fix>],
  scenes: List<SceneId>,
) -> Bool {
  after.size == before.size and every at in 0..before.size {
    was = before[at].value
    kept = if not was.cannot_reach_new_scenes() {
      was
    } else if was.stage == :merged {
      Fix { ..was, only_in: scenes }
    } else {
      Fix { ..was, stage: :trying }
    }

    after[at].key == before[at].key and identical(after[at].value, kept)
  }
}

// A fix that has a cost with no Other scenes has only its estimate to go by in the new scene. So a
// Measured one goes back to Trying, and a merged one keeps to the scenes that it was timed in.
pub fn Board.add_scene(edit self, scene: Scene) -> ignorable SceneId {
  claim @scenes.get(result) is some(added) and @holds_scene(added, scene)
  claim every id, other in old @scenes { id != result and identical(@scenes.get(id), some(other)) }
  claim every id, _ in @scenes { id == result or (old @scenes).has(id) }

  // Only the fixes that are for every scene reach a new one, and none has measured it.
  claim every _, fix in @fixes {
    fix.applies_to(result) == (fix.only_in is none) and not fix.is_measured_in(result)
  }

  // A fix that's still to be merged can help the new scene, if it was for every scene.
  claim every id, was in old @fixes {
    if was.stage != :merged and was.only_in is none {
      @fixes.get(id) is some(fix) and fix.applies_to(result)
    }
  }

  claim only_makes_room(old @fixes.entry_list(), @fixes.entry_list(), old @scenes.keys())
  claim identical(self, Board { ..old self, scenes: @scenes, fixes: @fixes, next_id: @next_id })

  for _, edit fix in @fixes {
    if not fix.cannot_reach_new_scenes() { continue }
    if fix.stage == :merged { fix.only_in = @scenes.keys() } else { fix.stage = :trying }
  }

  id = SceneId(@take_id())
  @scenes[id] = scene.within(@costs)
  id
}

// `seen` is the scene as it was when the edit began.
pub fn Board.replace_scene(edit self, id: SceneId, seen: Scene, scene: Scene) {
  claim succeeds == (old @scenes.get(id) == seen.within(old @costs))

  // Nothing is overwritten that the person who's saving hasn't seen.
  claim if succeeds {
    old @scenes.get(id) is some(lost) and @holds_scene(lost, seen)
  }

  claim if fails {
    identical(self, old self)
  } else {
    @scenes.get(id) is some(saved) and @holds_scene(saved, scene)
  }

  claim every other, kept in old @scenes {
    other == id or identical(@scenes.get(other), some(kept))
  }

  claim @scenes.keys() == old @scenes.keys()
  claim identical(self, Board { ..old self, scenes: @scenes })

  @check_unchanged(id, seen)
  @scenes[id] = scene.within(@costs)
}

// Refuses a scene that has been deleted or changed since it was `seen`.
pub fn Board.check_unchanged(self, id: SceneId, seen: Scene) {
  current = @scenes.get(id) else fail Refusal.gone
  if current != seen.within(@costs) { fail Refusal.changed }
}

// Does nothing if the scene or the cost has been deleted.
pub fn Board.set_time(edit self, id: SceneId, cost: CostId, time: Ms) {
  claim identical(self, Board { ..old self, scenes: @scenes })
  claim every scene_id, scene in old @scenes {
    @scenes.get(scene_id) is some(kept) and every other, _ in @costs {
      kept.time(other) == if (scene_id, other) == (id, cost) { time } else { scene.time(other) }
    }
  }

  if @costs.has(cost) and edit @scenes.get(id) is some(scene) { scene.times[cost] = time }
}

// The scene's measurements go with it. A fix that was only for this scene is left applying to none.
pub fn Board.remove_scene(edit self, id: SceneId) {
  claim not @scenes.has(id)
  claim identical(self, Board { ..old self, scenes: @scenes, fixes: @fixes })
  claim every other, scene in old @scenes { other == id or @scenes.get(other) == scene }
  claim every fix_id, fix in old @fixes {
    @fixes.get(fix_id) is some(kept) and @holds_fix(kept, fix)
  }

  @scenes.retain((other, _) => other != id)
  @fixes = fixes_within(@fixes, @scenes)
}

fn fixes_within(fixes: Map<FixId, Fix>, scenes: Map<SceneId, Scene>) -> Map<FixId, Fix> {
  claim result.keys() == fixes.keys()
  claim every id, fix in result { fixes.get(id) is some(was) and is_within(fix, was, scenes) }

  var kept = Map<FixId, Fix>()
  for id, fix in fixes { kept[id] = fix_within(fix, scenes) }
  kept
}

fn Board.check_fix(self, fix: Fix) {
  if not fix.can_be_in(fix.stage, @scenes_for(fix)) { fail Refusal.needs_measurement }
  if fix.cuts.any((cost, _) => not @costs.has(cost)) { fail Refusal.unknown_cost }
}

pub fn Board.add_fix(edit self, fix: Fix) -> ignorable FixId {
  claim succeeds == (old self).accepts(fix)
  claim if fails {
    identical(self, old self)
  } else {
    @fixes.get(result) is some(added) and @holds_fix(added, fix)
  }

  claim every id, other in old @fixes { @fixes.get(id) == other }
  claim identical(self, Board { ..old self, fixes: @fixes, next_id: @next_id })

  @check_fix(fix)
  @put_fix(fix)
}

// This asks less than `add_fix`, since a fix keeps its stage when its last scene is deleted.
fn Board.put_fix(edit self, fix: Fix) -> ignorable FixId {
  require fix.cuts.all((cost, _) => @costs.has(cost))
  require fix.can_be_in(fix.stage, @scenes_for(fix))
    or not fix.cuts.is_empty() and @scenes_for(fix).is_empty()

  id = FixId(@take_id())
  @fixes[id] = fix_within(fix, @scenes)
  id
}

// `seen` is the fix as it was when the edit began.
pub fn Board.replace_fix(edit self, id: FixId, seen: Fix, fix: Fix) {
  claim succeeds
    == (old @fixes.get(id) == fix_within(seen, old @scenes) and (old self).accepts(fix))

  // Nothing is overwritten that the person who's saving hasn't seen.
  claim if succeeds { old @fixes.get(id) is some(lost) and @holds_fix(lost, seen) }
  claim if fails {
    identical(self, old self)
  } else {
    @fixes.get(id) is some(saved) and @holds_fix(saved, fix)
  }

  claim every other, kept in old @fixes { other == id or @fixes.get(other) == kept }
  claim identical(self, Board { ..old self, fixes: @fixes })

  current = @fixes.get(id) else fail Refusal.gone
  if current != fix_within(seen, @scenes) { fail Refusal.changed }
  proof holds_alike(self, current, fix_within(seen, @scenes), seen)
  @check_fix(fix)
  @fixes[id] = fix_within(fix, @scenes)
}

// Whether all that differs between two lists of fixes is that this one is now at this stage.
pub spec fn only_moves(
  before: [MapEntry<FixId, Fix>],
  after: [MapEntry<FixId, Fix>],
  id: FixId,
  stage: Stage,
) -> Bool {
  after.size == before.size and every at in 0..before.size {
    moved = if before[at].key == id { Fix { ..before[at].value, stage } } else { before[at].value }
    after[at].key == before[at].key and identical(after[at].value, moved)
  }
}

pub fn Board.move_fix(edit self, id: FixId, stage: Stage) {
  claim succeeds
    == (old @fixes.get(id) is some(fix) and fix.can_be_in(stage, (old self).scenes_for(fix)))
  claim if fails { identical(self, old self) } else { @fixes.get(id)?.stage == stage }
  claim if succeeds {
    only_moves(old @fixes.entry_list(), @fixes.entry_list(), id, stage)
  }

  claim identical(self, Board { ..old self, fixes: @fixes })

  fix = @fixes.get(id) else fail Refusal.gone
  moved = Fix { ..copy fix, stage }
  @check_fix(moved)
  @fixes[id] = moved
}

pub fn Board.remove_fix(edit self, id: FixId) {
  claim not @fixes.has(id)
  claim identical(self, Board { ..old self, fixes: @fixes })
  claim every other, fix in old @fixes { other == id or @fixes.get(other) == fix }

  @fixes.retain((other, _) => other != id)
}

pub fn Board.archive_merged(edit self) {
  @archive += @fixes.values().filter(fix => fix.stage == :merged)
  @fixes.retain((_, fix) => fix.stage != :merged)
}
