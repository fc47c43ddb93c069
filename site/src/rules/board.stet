// All that a team has entered, and the rules that it always keeps. The parts in board/ change it
// and save it. Nothing here is worked out from anything else: merging a fix leaves the scenes'
// times as they were entered.
import json { Json }
import ./fix { Cut, Fix, Ms, Name, SceneId, Stage, Tenths }
import ./first_layout { BoardV1 }
import ./frame { CostId, FixId, Side }

part board/costs, board/new_scene, board/scenes, board/fixes
part board/replacing, board/saving, board/trimming

pub type Fps = Int where 1 <= it <= 1000, "must be a whole number from 1 to 1000"

pub data Cost { name: Name, side: Side }
pub data Scene { name: Name, times: Map<CostId, Ms> }

pub table Refusal   | message: Str {
  gone              | "That has been deleted, perhaps in another tab."
  changed           | "Another tab has changed this since you opened it. Cancel, and open it again."
  merged_changed    | "Another tab has changed the merged fixes. Check the form, and save again."
  new_baseline      | "Another tab has started a new baseline, so these times must now include the fixes that it archived. Check them, and save again."
  unknown_cost      | "One of its costs has been deleted, perhaps in another tab."
  needs_measurement | "A fix has to be measured before it can be in Measured or Merged."
  cost_in_use       | "A cost can't be deleted while a fix acts on it."
}

Refusal is Shown {
  fn text(self) -> Text { @message }
}

pub type Board {
  pub project: Text,
  pub target_fps: Fps,
  pub readonly costs: Map<CostId, Cost>,
  pub readonly scenes: Map<SceneId, Scene>,
  pub readonly fixes: Map<FixId, Fix>,
  // Fixes that were merged before the scenes' times were taken. They're kept for their notes.
  pub readonly archive: List<Fix> = [],
  next_id: Int,
}
  // Nothing is in Measured or Merged on a guess, so the current frame times never rest on one.
  // allow(slow-guard): A forecast goes through every fix's costs in every scene too.
  claim every _, fix in @fixes {
    if fix.stage == :measured or fix.stage == :merged {
      not fix.cuts.is_empty() and every _, cut in fix.cuts {
        cut.other_scenes is not none
          or every scene, _ in @scenes { cut.in_scenes.has(scene) or not fix.applies_to(scene) }
      }
    }
  }
  // Only costs and scenes that are on the board are named, so a new one inherits no time or fix.
  claim every _, fix in @fixes {
    every cost, _ in fix.cuts { @costs.has(cost) }
  }
  claim every _, fix in @fixes {
    if fix.only_in is some(chosen) {
      every scene in chosen { @scenes.has(scene) }
    }
  }
  claim every _, scene in @scenes {
    every cost, _ in scene.times { @costs.has(cost) }
  }
  // A fix has measurements only for scenes that are on the board, and that it applies to.
  claim every _, fix in @fixes {
    every _, cut in fix.cuts {
      every scene, _ in cut.in_scenes { @scenes.has(scene) and fix.applies_to(scene) }
    }
  }
  // Ids aren't used twice, so nothing new replaces something old.
  claim every id, _ in @costs { Int(id) < @next_id }
  claim every id, _ in @scenes { Int(id) < @next_id }
  claim every id, _ in @fixes { Int(id) < @next_id }

pub fn Board.new(project: Str, target_fps: Fps) -> Board {
  Board { project, target_fps, costs: Map(), scenes: Map(), fixes: Map(), next_id: 1 }
}

pub fn Scene.time(self, cost: CostId) -> Ms { @times.get(cost) else 0 }

// The scenes that a fix applies to, in the board's order.
pub fn Board.scenes_for(self, fix: Fix) -> List<SceneId> {
  claim every scene: SceneId {
    result.has(scene) == (@scenes.has(scene) and fix.applies_to(scene))
  }

  @scenes.keys().filter(scene => fix.applies_to(scene))
}

pub fn Board.costs_by_side(self) -> List<CostId> {
  @costs.keys().sorted_by(id => @costs.get(id)?.side == :drawing)
}

pub fn Board.merged(self) -> Map<FixId, Fix> { @fixes.filter((_, fix) => fix.stage == :merged) }

pub fn Board.days_for(self, fixes: [FixId]) -> Tenths {
  fixes.filter_map(id => @fixes.get(id)?.days).sum(days => days)
}

fn Board.take_id(edit self) -> Int {
  @next_id += 1
  @next_id - 1
}
