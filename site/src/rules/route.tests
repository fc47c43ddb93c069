import ./board { Board, Scene }
import ./example { ai, four_slow_scenes, guessed, shadows, small_board }
import ./fix { Cut, Days, Fix }
import ./plain { generate_port }
import ./trade_offs

fn titles(board: Board, most_loss: Loss = :obvious) -> List<Text> {
  forecast = Forecast(board)
  route = plan_route(forecast, ranking.rank(board, forecast), most_loss)
  route.fixes().map(id => board.fixes.get(id)?.title else "?")
}

test "of two fixes that would do, a route takes the one that looks better, and then the quicker" {
  var board = small_board()
  board.add_fix(Fix { title: "Clean shadows", cuts: guessed(shadows, 50), days: 20 })
  board.add_fix(Fix { title: "Quick AI", cuts: guessed(ai, 25), days: 1 })
  expect titles(board) == ["Clean shadows", "Quick AI"]
}

test "one fix for every scene beats four that take as long or longer" {
  var board = four_slow_scenes()
  days: Days = Tenths.units(each(50, 160, 170))
  board.add_fix(Fix { title: "All", cuts: guessed(shadows, 25), days })
  expect titles(board).sorted() == if days <= 16 { ["All"] } else { ["A", "B", "C", "D"] }
}

test "no saving of days is worth a visual loss" {
  var board = four_slow_scenes()
  board.add_fix(Fix { title: "All", cuts: guessed(shadows, 25), days: 5, loss: :slight })
  expect titles(board, most_loss: each(Loss.all)).sorted() == ["A", "B", "C", "D"]
}

test "two fixes that only help together beat four that take longer" {
  var board = four_slow_scenes()
  for title in ["One", "Two"] {
    board.add_fix(Fix { title, cuts: guessed(shadows, 10), days: 5 })
  }

  expect titles(board) == ["One", "Two"]
}

test "each step is the first-ranked of the fixes that are then worth most" (seed: u64) {
  board = generate_port(seed, fixes: 12, scenes: 5, costs: 4, merged: 2).board()
  forecast = Forecast(board)
  ranked = ranking.rank(board, forecast)
  steps = put_in_order(forecast, ranked).map(step => step.fix)
  for at, fix in steps {
    waiting = ranked.map(it => it.id).filter(id => steps[at..].has(id))
    expect fix == waiting.min_by(id => {
      worth = ranking.worth_of(forecast, steps[..at] + [id])
      (-worth.rescued.size, -worth.nearer)
    })
  }
}

test "with no effort to spare, the search gives up on 13 fixes but not on 12" {
  merged = each(1, 2)
  board = generate_port(1, fixes: 14, scenes: 3, costs: 4, merged: merged).board()
  forecast = Forecast(board)
  expect plan_route(forecast, ranking.rank(board, forecast), :obvious, effort: 0).is_best
    == (merged == 2)
}

test "a search that gives up still finds each fix that replaces four" {
  var board = example.costs_only()
  for _ in 0..10 {
    scenes = List.filled_by(4, _ => board.add_scene(example.scene("Slow", [10, 0, 24])))
    cuts = guessed(shadows, 25)
    for id in scenes {
      board.add_fix(Fix { title: "One", cuts, only_in: [id], days: 4 })
    }

    board.add_fix(Fix { title: "Four", cuts, only_in: scenes, days: 5 })
  }

  forecast = Forecast(board)
  route = plan_route(forecast, ranking.rank(board, forecast), :obvious, effort: usual_effort / 20)
  expect not route.is_best and board.days_for(route.fixes()) == 50
}

test "a route that drops a fix also drops one that only made up for it" {
  var board = trade_offs.board_with([trade_offs.cull(), trade_offs.sleep_fix(), trade_offs.cache()])
  board.remove_scene(trade_offs.trade_town)
  [cull, sleep_fix, cache] = board.fixes.keys() else panic("there are three")
  expect essentials(Forecast(board), [sleep_fix, cull, cache]) == [cache]
}

test "a search that gives up still finds two trades that only help together, and leaves a bad one" {
  var board = generate_port(1, fixes: 40, scenes: 8, costs: 6).board()
  (logic, drawing) = (board.costs.key_at(0), board.costs.key_at(1))
  id = board.add_scene(Scene {
    name: "Knot",
    times: Map.of([logic, drawing], cost => (cost, 9000)),
  })

  for (from, to) in [(logic, drawing), (drawing, logic)] {
    var cuts = guessed(from, 100)
    cuts[to] = Cut { estimate: :adds(15) }
    board.add_fix(Fix { title: "Half", cuts, only_in: [id], days: 30 })
  }

  board.add_fix(Fix { title: "Bad", cuts: example.measured(logic, 0, 0, 50) })
  forecast = Forecast(board)
  route = plan_route(forecast, ranking.rank(board, forecast), :obvious, effort: 3_000_000)
  expect not route.is_best and forecast.reached(route.fixes()) == 9
}

// A change to how effort is counted moves these figures, and so changes large boards' routes.
test "the search gives up at just the effort that it always has, with or without added time" {
  (seed, percent_adding, needed) = each(
    (1, 0, 426_368),
    (2, 0, 194_133),
    (1, 25, 482_415),
    (2, 25, 669_023),
    (1, 60, 3_118_234),
    (3, 60, 1_269_682),
  )

  model = generate_port(u64(seed), fixes: 16, scenes: 5, costs: 4, merged: 1)
  board = model.with_trades(u64(seed), percent_adding, 200).board()
  forecast = Forecast(board)
  for effort in [needed - 1, needed] {
    expect plan_route(forecast, ranking.rank(board, forecast), :obvious, effort: effort).is_best
      == (effort == needed)
  }
}
