import ./board { Board }
import ./example { ai, guessed, shadows, small_board }
import ./fix { Fix }

fn titles(board: Board) -> List<Text> {
  forecast = Forecast(board)
  route = plan_route(forecast, ranking.rank(board, forecast), :obvious)
  route.fixes().map(id => board.fixes.get(id)?.title else "?")
}

test "of two fixes that would do, a route takes the one that looks better, and then the quicker" {
  var board = small_board()
  board.add_fix(Fix { title: "Clean shadows", cuts: guessed(shadows, 50), days: 20 })
  board.add_fix(Fix { title: "Quick AI", cuts: guessed(ai, 25), days: 1 })
  expect titles(board) == ["Clean shadows", "Quick AI"]
}
