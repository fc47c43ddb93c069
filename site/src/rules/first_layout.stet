// A board and a cut as they were first saved and exported. An `upgrade` converts each as it's read.
import json { Json }
import ./board { Cost, Fps, Scene }
import ./fix { Fix, Measurement, Percent, SceneId }
import ./frame { CostId, FixId }

pub type BoardV1 {
  pub readonly project: Text,
  pub readonly target_fps: Fps,
  pub readonly costs: Map<CostId, Cost>,
  pub readonly scenes: Map<SceneId, Scene>,
  pub readonly fixes: Map<FixId, Fix>,
  pub readonly archive: List<Fix> = [],
  pub readonly next_id: Int,
}
  claim every _, fix in @fixes {
    not fix.stage.needs_measurement or fix.cuts.all((_, cut) => cut.other_scenes is not none)
  }
  claim every _, fix in @fixes {
    every cost, _ in fix.cuts { @costs.has(cost) }
  }
  claim every id, _ in @costs { Int(id) < @next_id }
  claim every id, _ in @scenes { Int(id) < @next_id }
  claim every id, _ in @fixes { Int(id) < @next_id }

pub BoardV1 is Json

pub data CutV1 { estimate: Percent, measurement: Measurement? = none }

pub CutV1 is Json
