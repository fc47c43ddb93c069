import ./example {
  ai, cave, docks, flat_water, guessed, lazy_ai, small_board, small_shadows, water,
}

test "only a measured fix can go to Measured or Merged" {
  var board = small_board()
  expect board.move_fix(lazy_ai, :measured) fails Refusal.needs_measurement
  expect board.move_fix(lazy_ai, :merged) fails Refusal.needs_measurement
  expect board.add_fix(Fix {
    title: "Hunch",
    stage: :merged,
    cuts: guessed(ai, 5),
  }) fails Refusal.needs_measurement

  expect board == small_board()

  board.move_fix(small_shadows, :merged)
  expect board.fixes.get(small_shadows)?.stage == :merged
}

test "a cost stays for as long as a fix acts on it" {
  var board = small_board()
  expect board.remove_cost(water) fails Refusal.cost_in_use

  board.remove_fix(flat_water)
  board.remove_cost(water)
  expect board.costs.values().map(cost => cost.name) == ["AI", "Physics", "Shadows"]
  expect board.scenes.get(cave)?.times.size == 3
  expect board.add_fix(Fix { title: "Late", cuts: guessed(water, 5) }) fails Refusal.unknown_cost
}

test "a deleted fix can't be moved, and its id isn't used again" {
  var board = small_board()
  board.remove_fix(flat_water)
  expect board.move_fix(flat_water, :trying) fails Refusal.gone
  expect board.add_fix(Fix { title: "Next", cuts: guessed(ai, 5) }) != flat_water
}

test "a board reads back from JSON, unless it breaks a rule" {
  text = json.encode(small_board())
  expect json.try_decode<Board>(text) == small_board()
  expect json.try_decode<Board>(text.replace(`"trying"`, `"merged"`)) is none
  expect json.try_decode<Board>(text.replace(`"next_id":13`, `"next_id":12`)) is none
  expect json.try_decode<Board>(text.replace(`"after":10`, `"after":30`)) is none
}

test "a file can't merge a fix with no costs, or name a cost or a scene that isn't there" {
  text = json.encode(small_board())
  (part, damaged) = each(
    (`"idea","cuts":[[4,{"estimate":50}]]`, `"merged","cuts":[]`),
    (`[4,10.00]`, `[13,10.00]`),
    (`"days":0.5`, `"only_in":[5,13]`),
  )

  expect json.try_decode<Board>(text.replace(part, damaged)) is none
}

test "a form that names something deleted is saved without it" {
  var board = small_board()
  board.remove_fix(flat_water)
  board.remove_cost(water)
  board.remove_scene(docks)

  board.replace_scene(cave, small_board().scenes[cave], example.scene("Cave", [1, 2, 3, 4]))
  board.set_time(cave, water, 5)
  added = board.add_scene(example.scene("Cave", [1, 2, 3, 4]))
  for id in [cave, added] {
    expect board.scenes.get(id) == example.scene("Cave", [1, 2, 3])
  }

  local = Fix { title: "Local", cuts: guessed(ai, 5), only_in: [cave, docks] }
  board.replace_fix(lazy_ai, small_board().fixes[lazy_ai], local)
  for id in [lazy_ai, board.add_fix(local)] {
    expect board.fixes.get(id) == Fix { ..local, only_in: [cave] }
  }
}

test "any board reads back from its export" (board: Board) {
  set_time_limit(120s)
  expect json.try_decode<Board>(json.pretty(json.encode(board))) == board
}
