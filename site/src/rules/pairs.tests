import ./example { ai, guessed, scene, shadows, small_board, small_shadows }
import ./fix { Fix }

fn summary(board: Board) -> List<Text> {
  forecast = Forecast(board)
  best_first(board, find_pairs(forecast)).map(pair => {
    titles = [pair.first, pair.second].map(id => board.fixes.get(id)?.title else "?")
    scenes = forecast.names(pair.helps.map(help => help.scene))
    "{titles.join(" + ")}: {scenes.join(", ")} ({pair.rescued()})"
  })
}

test "a pair is listed only for the scenes that neither fix rescues alone" {
  expect summary(small_board()) == ["Lazy AI + Small shadows: Docks (1)"]
}

test "two small savings on one side can be a pair" {
  var board = small_board()
  board.add_fix(Fix { title: "Trim AI", cuts: guessed(ai, 20) })
  expect summary(board)
    == ["Sleepy physics + Trim AI: Field (1)", "Lazy AI + Small shadows: Docks (1)"]
}

test "merging one of a pair leaves the other to be ranked by itself" {
  var board = small_board()
  board.move_fix(small_shadows, :merged)
  expect summary(board) == []
}

test "when the sides tie, only a fix for each saves any time" {
  var board = small_board()
  board.add_scene(scene("Tie", [100, 0, 100, 0]))
  expect summary(board) == ["Lazy AI + Small shadows: Docks, Tie (1)"]
}
