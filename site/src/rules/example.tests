// A small board whose answers can be worked out by hand. At 50 fps, the budget is 20 ms.
//
//            AI   Physics | Shadows  Water | Logic  Drawing
//   Cave      6     8     |   20       4   |  14      24
//   Docks    16     8     |   16      10   |  24      26
//   Field    20     5     |    8       2   |  25      10
//   Menu      1     0     |    4       0   |   1       4
import ./board { Board, Cost, Scene }
import ./fix { Cut, Fix, Measurement, Ms, Percent, SceneId }
import ./frame { CostId, FixId }

pub const ai = CostId(1)
pub const physics = CostId(2)
pub const shadows = CostId(3)
pub const water = CostId(4)

pub const cave = SceneId(5)
pub const docks = SceneId(6)
pub const field = SceneId(7)
pub const menu = SceneId(8)

pub const sleepy_physics = FixId(9)
pub const lazy_ai = FixId(10)
pub const small_shadows = FixId(11)
pub const flat_water = FixId(12)

pub fn guessed(cost: CostId, estimate: Percent) -> Map<CostId, Cut> {
  Map.of([cost], id => (id, Cut { estimate: :takes_off(estimate) }))
}

pub fn measured(cost: CostId, estimate: Percent, before: Ms, after: Ms) -> Map<CostId, Cut> {
  Map.of(
    [cost],
    id => (id, Cut { estimate: :takes_off(estimate), other_scenes: Measurement { before, after } }),
  )
}

pub fn scene(name: Str, times: [Ms]) -> Scene {
  var result = Scene { name, times: Map() }
  for at, time in times { result.times[CostId(at + 1)] = time }
  result
}

pub fn costs_only() -> Board {
  var board = Board("Tiny", 50)
  board.add_cost(Cost { name: "AI", side: :logic })
  board.add_cost(Cost { name: "Physics", side: :logic })
  board.add_cost(Cost { name: "Shadows", side: :drawing })
  board.add_cost(Cost { name: "Water", side: :drawing })
  board
}

pub fn small_board() -> Board {
  var board = costs_only()
  board.add_scene(scene("Cave", [6, 8, 20, 4]))
  board.add_scene(scene("Docks", [16, 8, 16, 10]))
  board.add_scene(scene("Field", [20, 5, 8, 2]))
  board.add_scene(scene("Menu", [1, 0, 4, 0]))

  board.add_fix(Fix { title: "Sleepy physics", cuts: guessed(physics, 25), days: 2 })
  board.add_fix(Fix { title: "Lazy AI", stage: :trying, cuts: guessed(ai, 25), days: 3 })
  board.add_fix(Fix {
    title: "Small shadows",
    stage: :measured,
    cuts: measured(shadows, 90, 20, 10),
    loss: :slight,
    note: "Softer edges",
  })

  board.add_fix(Fix { title: "Flat water", cuts: guessed(water, 50), days: 0.5, loss: :obvious })
  board
}

// Cave alone, with a merged fix that halves its 20 ms of Shadows. So its frame takes 12 ms.
pub fn merged_board() -> Board {
  var board = costs_only()
  board.add_scene(scene("Cave", [10, 0, 20, 2]))
  board.add_fix(Fix { title: "Half shadows", stage: :merged, cuts: measured(shadows, 50, 20, 10) })
  board
}

// Four scenes with 24 ms of Shadows. Each has a 4-day fix of its own, which is enough for it.
pub fn four_slow_scenes() -> Board {
  var board = costs_only()
  for name in ["A", "B", "C", "D"] {
    id = board.add_scene(scene(name, [10, 0, 24]))
    board.add_fix(Fix { title: name, cuts: guessed(shadows, 25), only_in: [id], days: 4 })
  }

  board
}
