// Compares the rules with a slow, plain model, on generated boards.
import ./baseline { start_new_baseline }
import ./board { Board, Cost, Scene }
import ./fix { Cut, Fix, Loss, Measurement, Milliseconds, Ms, SceneId, Stage }
import ./forecast { Forecast }
import ./frame { CostId, FixId }
import ./pairs { find_pairs }
import ./ranking { rank }
import ./route { plan_route }

type Quarters = Int where 0 <= it <= 4

// Costs 0 and 1 are logic, and 2 and 3 are drawing.
type CostIndex = Int where 0 <= it <= 3

// The figures are the quarters of a cost that the fix leaves.
data PlainFix {
  cost: CostIndex,
  guessed: Quarters,
  measured: Quarters?,
  is_merged: Bool,
  skips_first_scene: Bool,
  loss: Loss,
}

data Plain { scenes: [[Quarters; 4]; 3], fixes: [PlainFix; 5] }

const budget = 3333

// With this unit, five fixes in quarters leave nothing to round.
const exact_unit = 1024

fn Plain.has_merged(self, at: Int) -> Bool {
  @fixes[at].is_merged and @fixes[at].measured is not none
}

fn Plain.time(self, scene: Int, tried: [Int]) -> Int {
  var times = @scenes[scene].map(count => count * exact_unit)
  for at, fix in @fixes {
    if fix.skips_first_scene and scene == 0 { continue }
    if @has_merged(at) or tried.has(at) {
      times[fix.cost] = times[fix.cost] * (fix.measured else fix.guessed) / 4
    }
  }

  max(times[0] + times[1], times[2] + times[3])
}

fn Plain.rescued(self, tried: [Int]) -> List<Int> {
  [0, 1, 2].filter(scene => @time(scene, []) > budget and @time(scene, tried) <= budget)
}

fn scene_index(id: SceneId) -> Int { Int(id) - 5 }

fn fix_index(id: FixId) -> Int { Int(id) - 8 }

fn Plain.board(self, unit: Int) -> Board {
  var board = Board("Generated", 30)
  for at in 0..4 {
    board.add_cost(Cost { name: "Cost", side: if at < 2 { :logic } else { :drawing } })
  }

  for counts in @scenes {
    id = board.add_scene(Scene { name: "Scene", times: Map() })
    for at, count in counts {
      board.set_time(id, CostId(at + 1), Milliseconds.units(count * unit))
    }
  }

  for at, plain in @fixes {
    var cut = Cut { estimate: 100 - plain.guessed * 25 }
    if plain.measured is some(left) {
      cut.measurement = Measurement { before: 4, after: Milliseconds.units(left * 100) }
    }

    board.add_fix(Fix {
      title: "Fix",
      stage: if @has_merged(at) { Stage.merged } else { Stage.trying },
      cuts: Map.of([cut], it => (CostId(plain.cost + 1), it)),
      only_in: if plain.skips_first_scene { board.scenes.keys()[1..] } else { none },
      loss: plain.loss,
    })
  }

  board
}

fn frames(board: Board, tried: [FixId]) -> List<frame.Frame> {
  Forecast(board).scenes.map(scene => scene.frame(tried))
}

test "each fix is worth what the model says" (plain: Plain) {
  board = plain.board(exact_unit)
  for it in rank(board, Forecast(board)) {
    tried = [fix_index(it.id)]
    expect it.worth.rescued.map(scene_index) == plain.rescued(tried)
    expect it.worth.nearer == [0, 1, 2].sum(scene => {
      max(plain.time(scene, []), budget) - max(plain.time(scene, tried), budget)
    })
  }
}

test "the pairs rescue just the scenes that the model says need both" (plain: Plain) {
  pairs = find_pairs(Forecast(plain.board(exact_unit)))
  for second in 0..5 {
    for first in 0..second {
      alone = plain.rescued([first]) + plain.rescued([second])
      listed = pairs.filter(pair => pair.fixes().map(fix_index) == [first, second])
      rescued = listed.flat_map(pair => pair.helps).filter(help => help.is_rescued)
      expect rescued.map(help => scene_index(help.scene))
        == plain.rescued([first, second]).filter(scene => not alone.has(scene))
    }
  }
}

test "a route rescues all that can be, and needs every step" (plain: Plain, most_loss: Loss) {
  board = plain.board(exact_unit)
  route = plan_route(Forecast(board), rank(board, Forecast(board)), most_loss)
  allowed = [0, 1, 2, 3, 4].filter(at => Int(plain.fixes[at].loss) <= Int(most_loss))
  steps = route.fixes().map(fix_index)

  expect steps.all(at => allowed.has(at)) and plain.rescued(steps) == plain.rescued(allowed)
  expect steps.all(at => plain.rescued(steps.filter(other => other != at)) != plain.rescued(steps))
  expect Set.of(route.shortfalls.map(it => scene_index(it.scene)))
    == Set.of([0, 1, 2].filter(scene => plain.time(scene, allowed) > budget))
}

test "a merge gives exactly what was forecast, even with rounding" (plain: Plain, unit: u16) {
  var board = plain.board(unit)
  for id in Forecast(board).remaining.reversed() {
    promised = frames(board, [id])
    board.move_fix(id, :merged) catch :needs_measurement { continue }
    expect frames(board, []) == promised
  }
}

test "a new baseline leaves today's times as they were" (plain: Plain, unit: u16) {
  var board = plain.board(unit)
  today = frames(board, [])
  start_new_baseline(edit board)
  expect frames(board, []) == today
  expect board.archive.size + board.fixes.size == 5
}
