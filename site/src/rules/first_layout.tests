import ./baseline
import ./board { Board }
import ./example { cave, small_board }
import ./forecast { Forecast }

// Ids 1 to 3 are in use, so the next cost or scene gets 4.
fn file_with(times: Str, fix: Str) -> Text {
  `{"project":"Old","target_fps":30,"costs":[[1,{"name":"AI","side":"logic"}]],`
    + `"scenes":[[2,{"name":"Cave","times":`
    + times
    + `}]],`
    + `"fixes":[[3,{"title":"Fix","note":"Kept",`
    + fix
    + `}]],"next_id":4}`
}

const halving = `"cuts":[[1,{"estimate":50}]]`

fn times(board: Board, tried: [FixId]) -> List<Int> {
  Forecast(board).scenes.map(scene => scene.time(tried))
}

test "a board in the first layout loses nothing" {
  var board = small_board()
  board.add_fix(Fix { title: "Local", cuts: example.guessed(example.ai, 5), only_in: [cave] })
  board.move_fix(example.small_shadows, :merged)
  baseline.start_new_baseline(edit board)
  text = json.encode(board)
  expect text.contains(`"stet_version":2,`)

  var first = text.replace(`"stet_version":2,`, "")
  for percent in ["5", "25", "50", "90"] {
    first = first.replace(`{"takes_off":` + percent + "}", percent)
  }

  expect json.try_decode<Board>(first) == board
}

test "a new cost doesn't inherit a time that was given for its id" {
  var board = json.decode<Board>(file_with("[[1,20],[4,30]]", halving))
  expect board.add_cost(Cost { name: "Audio", side: :logic }) == CostId(4)
  expect times(board, []) == [2000]
}

test "a new scene doesn't inherit a fix that named its id" {
  var board = json.decode<Board>(file_with("[[1,20]]", halving + `,"only_in":[2,4]`))
  expect board.add_scene(example.scene("New", [40])) == SceneId(4)
  expect times(board, [FixId(3)]) == [1000, 4000]
}

test "in the first layout, a Measured or Merged fix with no costs goes back to Trying" {
  stage = each("measured", "merged")
  var board = json.decode<Board>(file_with("[]", `"cuts":[],"stage":"` + stage + `"`))
  expect board.fixes.values() == [Fix { title: "Fix", stage: :trying, cuts: Map(), note: "Kept" }]
  expect board.move_fix(FixId(3), :merged) fails :needs_measurement
}

test "a board in the first layout is refused if a fix is merged on a guess" {
  expect json.try_decode<Board>(file_with("[]", halving + `,"stage":"merged"`)) is none
}
