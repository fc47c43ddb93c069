// A board whose fixes don't only save time. At 50 fps, the budget is 20 ms.
//
//            AI (logic) | Shadows (drawing)
//   Town        10      |   24
//   Field       19      |   12
//   Cave        10      |   22
import ./board { Board, Cost }
import ./example { guessed, measured, scene }
import ./fix { Cut, Days, Fix, Measurement, Ms, SceneId, Stage }
import ./frame { CostId }

// The board in example.tests has some of the same names, with other ids.
pub const trade_ai = CostId(1)
pub const trade_shadows = CostId(2)

pub const trade_town = SceneId(3)
pub const trade_field = SceneId(4)
pub const trade_cave = SceneId(5)

pub fn board_with(fixes: [Fix]) -> Board {
  var board = Board("Trade-offs", 50)
  board.add_cost(Cost { name: "AI", side: :logic })
  board.add_cost(Cost { name: "Shadows", side: :drawing })
  board.add_scene(scene("Town", [10, 24]))
  board.add_scene(scene("Field", [19, 12]))
  board.add_scene(scene("Cave", [10, 22]))
  for fix in fixes { board.add_fix(fix) }
  board
}

// Its only scene is slow on both sides.
pub fn docks_with(fixes: [Fix]) -> Board {
  var board = board_with(fixes)
  for id in [trade_town, trade_field, trade_cave] { board.remove_scene(id) }
  board.add_scene(scene("Docks", [29, 30]))
  board
}

pub fn cull(added: Ms = 2) -> Fix {
  var cuts = guessed(trade_shadows, 25)
  cuts[trade_ai] = Cut { estimate: :adds(added) }
  Fix { title: "Cull", cuts, days: 2 }
}

pub fn merged_cull() -> Fix {
  var cuts = measured(trade_shadows, 25, 24, 18)
  cuts[trade_ai] = Cut { estimate: :adds(2), other_scenes: Measurement { before: 10, after: 12 } }
  Fix { ..cull(), stage: :merged, cuts }
}

pub fn cache(days: Days = 1) -> Fix {
  Fix { title: "Cache", cuts: guessed(trade_shadows, 10), days }
}

pub fn sleep_fix() -> Fix { Fix { title: "Sleep", cuts: guessed(trade_ai, 50), days: 4 } }

pub fn half() -> Fix {
  Fix { title: "Half", stage: :merged, cuts: measured(trade_shadows, 50, 24, 12) }
}

// Each row is a scene, and its time before and after.
pub fn timings(rows: [(SceneId, Ms, Ms)]) -> Map<SceneId, Measurement> {
  Map.of(rows, ((scene, before, after)) => (scene, Measurement { before, after }))
}

// It was measured in each scene, and not for Other scenes.
pub fn timed_cache(stage: Stage = :trying) -> Fix {
  var fix = Fix { ..cache(), stage }
  fix.cuts[trade_shadows].in_scenes =
    timings([(trade_town, 24, 18), (trade_field, 12, 11.40), (trade_cave, 22, 17.60)])
  fix
}

// It was measured in Town, in Field, and for the other scenes.
pub fn measured_cache() -> Fix {
  var cuts = measured(trade_shadows, 10, 20, 19)
  cuts[trade_shadows].in_scenes[trade_town] = Measurement { before: 24, after: 15 }
  cuts[trade_shadows].in_scenes[trade_field] = Measurement { before: 12, after: 21 }
  Fix { ..cache(), stage: :merged, cuts }
}

// A fix to Shadows that's for one scene alone, and was timed there.
pub fn timed_in(scene: SceneId, title: Str, stage: Stage, before: Ms, after: Ms) -> Fix {
  var fix = Fix { ..cache(), title, stage, only_in: [scene] }
  fix.cuts[trade_shadows].in_scenes = timings([(scene, before, after)])
  fix
}
