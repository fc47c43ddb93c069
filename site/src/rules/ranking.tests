import ./example { ai, cave, field, guessed, physics, sleepy_physics, small_board, small_shadows }

fn summary(board: Board) -> List<Text> {
  rank(board, Forecast(board)).map(it => "{it.fix.title} {it.worth.rescued.size} {it.worth.nearer}")
}

test "fixes are ranked by scenes, and then by how much nearer they get" {
  expect summary(small_board())
    == ["Small shadows 1 600", "Lazy AI 1 500", "Flat water 0 400", "Sleepy physics 0 125"]
  expect worth_of(Forecast(small_board()), [small_shadows]).rescued == [cave]
}

test "a merge changes what every other fix is worth" {
  var board = small_board()
  board.move_fix(small_shadows, :merged)

  // The docks now wait for logic, so water is worth nothing and AI is worth a second scene.
  expect summary(board) == ["Lazy AI 2 900", "Sleepy physics 0 325", "Flat water 0 0"]
}

test "one scene outranks any amount of time" {
  var board = small_board()
  board.add_scene(example.scene("Crowd", [0, 400]))
  expect summary(board)[1..3] == ["Lazy AI 1 500", "Sleepy physics 0 10125"]
}

test "a tie goes to the fix that looks better, and then to the quicker one" {
  var board = small_board()
  board.add_fix(Fix { title: "Ugly", cuts: guessed(physics, 25), days: 0, loss: :slight })
  board.add_fix(Fix { title: "Quick", cuts: guessed(physics, 25), days: 1 })
  expect summary(board)[3..] == ["Quick 0 125", "Sleepy physics 0 125", "Ugly 0 125"]
}

test "credit stops at the other side or at the target, whichever comes first" {
  var board = small_board()
  for scene in board.scenes.keys() { board.remove_scene(scene) }
  id = board.add_fix(Fix { title: "No AI", cuts: guessed(ai, 100) })

  // Logic falls from 50 ms to 10, and the budget is 20.
  (drawing, nearer) = each((5, 3000), (20, 3000), (35, 1500), (50, 0), (60, 0))
  board.add_scene(example.scene("Only", [40, 10, fix.Milliseconds.units(drawing * 100)]))
  expect worth_of(Forecast(board), [id]).nearer == nearer
}
