// The board that a first visit shows: a made-up game, halfway through its port to a handheld.
import ./board { Board, Cost, Scene }
import ./fix { Cut, Fix, Measurement, Ms, Name, Percent, SceneId }
import ./frame { CostId }

pub const project = "Sample: Lantern Tide on a handheld"

const logic_costs: List<Name> = ["AI", "Physics", "Animation", "Scripts"]
const drawing_costs: List<Name> = ["Shadows", "Geometry", "Lighting", "Particles", "Post"]

// A board with no scenes or fixes, and the costs that most games have.
pub fn empty_board() -> Board {
  var board = Board("My port", 30)
  for name in logic_costs { board.add_cost(Cost { name, side: :logic }) }
  for name in drawing_costs { board.add_cost(Cost { name, side: :drawing }) }
  board
}

pub fn sample_board() -> Board {
  var board = empty_board()
  board.project = project
  add_scenes(edit board)
  for fix in sample_fixes(board) {
    board.add_fix(fix) catch _ { panic("the sample breaks a rule of the board") }
  }

  board
}

fn add_scenes(edit board: Board) {
  add_scene(edit board, "Harbor market", [14.2, 6.1, 11.4, 6.8, 12.4, 13.1, 7.2, 1.1, 6.5])
  add_scene(edit board, "Sunken temple", [4.0, 5.2, 4.1, 5.5, 10.8, 7.9, 12.1, 1.8, 6.5])
  add_scene(edit board, "Storm at sea", [3.1, 21.8, 5.2, 7.9, 5.2, 8.4, 6.3, 16.9, 6.5])
  add_scene(edit board, "Pine forest", [6.5, 4.4, 6.0, 5.1, 14.6, 13.4, 5.0, 1.2, 6.5])
  add_scene(edit board, "Siege of the fort", [19.5, 12.6, 13.8, 7.4, 10.1, 14.9, 9.7, 13.2, 6.5])
  add_scene(edit board, "Tavern brawl", [9.8, 11.9, 10.6, 5.2, 5.1, 6.2, 9.4, 2.1, 6.5])
  add_scene(edit board, "Lighthouse", [2.2, 3.1, 2.8, 4.9, 8.3, 5.6, 10.9, 3.4, 6.5])
  add_scene(edit board, "Captain's cabin", [1.4, 1.9, 3.6, 5.8, 4.2, 4.9, 8.1, 0.6, 6.5])
}

// The times are in the order of the board's costs.
fn add_scene(edit board: Board, name: Name, times: [Ms]) {
  var scene = Scene { name, times: Map() }
  for at, cost in board.costs.keys() { scene.times[cost] = times[at] }
  board.add_scene(scene)
}

fn guess(estimate: Percent) -> Cut { Cut { estimate: :takes_off(estimate) } }

fn checked(estimate: Percent, before: Ms, after: Ms) -> Cut {
  Cut { estimate: :takes_off(estimate), other_scenes: Measurement { before, after } }
}

fn cutting(board: Board, cuts: [(Str, Cut)]) -> Map<CostId, Cut> {
  Map.of(cuts, ((name, cut)) => {
    cost = board.costs.keys().first_where(id => board.costs.get(id)?.name == name)
    (cost else panic("the sample has no such cost"), cut)
  })
}

fn scenes_named(board: Board, names: [Str]) -> List<SceneId> {
  board.scenes.keys().filter(id => names.any(name => board.scenes.get(id)?.name == name))
}

fn sample_fixes(board: Board) -> List<Fix> {
  [
    Fix {
      title: "Half-resolution bloom",
      stage: :merged,
      cuts: cutting(board, [("Post", checked(25, 6.5, 4.4))]),
      loss: :slight,
      note: "Lanterns glow a little softer.",
    },
    Fix {
      title: "Pool script objects",
      stage: :merged,
      cuts: cutting(board, [("Scripts", checked(30, 6.8, 5.4))]),
      days: 2,
    },
    Fix {
      title: "Cache static shadows",
      stage: :measured,
      cuts: cutting(board, [("Shadows", checked(60, 12.4, 7.3))]),
      days: 3,
    },
    Fix {
      title: "Let idle bodies sleep",
      stage: :measured,
      cuts: cutting(board, [("Physics", checked(20, 11.9, 8.4))]),
      days: 1.5,
    },
    Fix {
      title: "Quarter-size particles",
      stage: :trying,
      cuts: cutting(board, [("Particles", guess(55))]),
      days: 2,
      loss: :obvious,
      note: "Rain and smoke look blocky.",
    },
    Fix {
      title: "Coarser crowd animation",
      stage: :trying,
      cuts: cutting(board, [("Animation", guess(45))]),
      days: 4,
      loss: :slight,
      note: "Distant people move at 15 fps.",
    },
    Fix {
      title: "Cull hidden meshes",
      cuts: cutting(board, [("Geometry", guess(25)), ("Shadows", guess(10))]),
      days: 6,
    },
    Fix {
      title: "Bake indoor lights",
      cuts: cutting(board, [("Lighting", guess(60))]),
      only_in: scenes_named(board, ["Sunken temple", "Tavern brawl", "Lighthouse"]),
      days: 5,
    },
    Fix {
      title: "Drop a shadow cascade",
      cuts: cutting(board, [("Shadows", guess(20))]),
      days: 0.5,
      loss: :slight,
      note: "Far shadows pop in.",
    },
    Fix {
      title: "Cache crowd paths",
      cuts: cutting(board, [("AI", guess(40))]),
      only_in: scenes_named(board, ["Harbor market", "Pine forest"]),
      days: 1,
    },
  ]
}
