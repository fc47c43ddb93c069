import ./example {
  cave, field, guessed, lazy_ai, measured, menu, shadows, small_board, small_shadows,
}

fn times(board: Board, tried: [FixId]) -> List<Int> {
  Forecast(board).scenes.map(scene => scene.time(tried))
}

expect [30, 40, 60, 144].map(fps => budget_for(fps)) == [3333, 2500, 1667, 694]

test "only merged fixes count until others are tried" {
  var board = small_board()
  expect times(board, []) == [2400, 2600, 2500, 400]
  expect times(board, [small_shadows]) == [1400, 2400, 2500, 200]

  board.move_fix(small_shadows, :merged)
  expect times(board, []) == [1400, 2400, 2500, 200]
  expect not Forecast(board).remaining.has(small_shadows)
}

test "a scene that takes exactly its budget is on target" {
  expect Forecast(small_board()).on_target([lazy_ai]) == [field, menu]
}

test "a measurement gives the time that was measured, whatever the estimate" (
  estimate: fix.Percent,
) {
  var board = small_board()
  id = board.add_fix(Fix { title: "Cache", cuts: measured(shadows, estimate, 20, 13.37) })
  expect times(board, [id])[0] == 1337 + 400
}

test "a fix for one scene leaves the others alone" {
  var board = small_board()
  id = board.add_fix(Fix { title: "Bake the cave", cuts: guessed(shadows, 25), only_in: [cave] })
  expect times(board, [id]) == [1900, 2600, 2500, 400]

  board.remove_scene(cave)
  expect times(board, [id]) == [2600, 2500, 400]
}
