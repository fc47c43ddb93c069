import test_tabs { css }
import ../pages { cards_in, frame_times, on_card, open_small_board, open_with, worth_on }
import ../rules/example { scene }
import ../rules/trade_offs { board_with, cull, docks_with, trade_cave, trade_town }

with test_tabs

test "each card shows its rank and its worth, and a column is in order of rank" {
  tab = open_small_board()
  expect cards_in(tab, "idea") == ["Flat water", "Sleepy physics"]
  expect tab.texts(css(".rank")) == ["3", "4", "2", "1"]
  expect worth_on(tab, "Small shadows") == "+1 scene Cave"
  expect worth_on(tab, "Flat water") == "4.00 ms nearer No scene reaches the target"
  expect tab.texts(css(".cut"))
    == ["Water −50% est.", "Physics −25% est.", "AI −25% est.", "Shadows −50% 90%"]
  expect tab.texts(css(".days")) == ["0.5 days", "2 days", "3 days", "1 day"]
  expect tab.texts(css(".loss")) == ["Obvious visual loss.", "Slight visual loss. Softer edges"]
}

test "a merge changes the scenes, and what the other cards are worth" {
  tab = open_small_board()
  tab.click("Merge Small shadows")
  expect frame_times(tab) == ["14.00 ms", "24.00 ms", "25.00 ms", "2.00 ms"]
  expect cards_in(tab, "idea") == ["Sleepy physics", "Flat water"]
  expect worth_on(tab, "Lazy AI") == "+2 scenes Docks, Field"
  expect worth_on(tab, "Flat water") == "No credit The other side sets the frame time"

  tab.reload()
  expect cards_in(tab, "merged") == ["Small shadows"]
}

test "dragging a card out of Merged takes its saving back, and keeps its measurement" {
  tab = open_small_board()
  tab.drag(on_card("Small shadows", ".cuts"), css("[data-stage=merged] .cards"))
  expect frame_times(tab)[0] == "14.00 ms"

  tab.drag(on_card("Small shadows", ".cuts"), css("[data-stage=trying] .cards"))
  expect cards_in(tab, "trying") == ["Small shadows", "Lazy AI"]
  expect frame_times(tab)[0] == "24.00 ms"
  expect tab.texts(on_card("Small shadows", ".cut")) == ["Shadows −50% 90%"]
}

test "a new target changes every worth, and a target of 0 is turned down" {
  tab = open_small_board()
  tab.type("Target frame rate", "40")
  tab.press("enter")
  expect tab.texts(css(".score")) == ["3 of 4 scenes on target"]
  expect worth_on(tab, "Flat water") == "+1 scene Docks"

  tab.type("Target frame rate", "0")
  tab.click("Project")
  expect tab.value("Target frame rate") == "40"

  tab.type("Target frame rate", "30")
  tab.press("enter")
  expect worth_on(tab, "Flat water") == "No credit It saves nothing in a slow scene"
}

test "an unmeasured card that's dropped on Merged waits for its measurement" {
  tab = open_small_board()
  tab.drag(on_card("Lazy AI", ".cuts"), css("[data-stage=merged] .cards"))
  tab.press("escape")
  expect cards_in(tab, "trying") == ["Lazy AI"] and frame_times(tab)[2] == "25.00 ms"

  tab.drag(on_card("Lazy AI", ".cuts"), css("[data-stage=merged] .cards"))
  tab.type("Before, ms", "20")
  tab.type("After, ms", "10")
  tab.click("Save fix")
  expect cards_in(tab, "merged") == ["Lazy AI"] and frame_times(tab)[2] == "15.00 ms"
}

test "a double click moves one card by one stage" {
  tab = open_small_board()
  tab.double_click("Start Flat water")
  expect cards_in(tab, "idea") == ["Sleepy physics"] and not tab.is_visible("Save fix")
}

test "a card names the scenes that its fix would lose, and says if it gets further away" {
  var board = board_with([cull()])
  expect worth_on(open_with(board), "Cull") == "+2 scenes Town, Cave −1 scene Loses Field"

  for id in [trade_town, trade_cave] { board.remove_scene(id) }
  expect worth_on(open_with(board), "Cull")
    == "−1 scene Loses Field 1.00 ms further No scene reaches the target"

  var docks = docks_with([cull()])
  expect worth_on(open_with(docks), "Cull") == "1.00 ms further No scene reaches the target"

  // This one goes from 30 ms to 29, as Docks goes from 30 to 31.
  docks.add_scene(scene("Pier", [27, 30]))
  expect worth_on(open_with(docks), "Cull") == "No credit It adds as much time as it saves"
}
