import test_tabs { css }
import ../pages { open_small_board, open_with }
import ../rules/example { small_board }
import ../rules/sample

with test_tabs

test "the route has just the fixes that are needed, and what each step gains" {
  tab = open_small_board()
  tab.click("Route")
  expect tab.is_visible("2 fixes and 4 days to have 4 of 4 scenes on target")
  expect tab.texts(css(".what > b")) == ["Small shadows", "Lazy AI"]
  expect tab.texts(css(".gain small")) == ["+ Cave", "+ Docks, Field"]
  expect tab.count(css("li:first-child .pips .on")) == 2
  expect tab.attribute(css("li:last-child .span"), "style")
    == "margin-inline-start: 25%; width: 75%;"

  tab.click("Try this route")
  expect tab.texts(css(".score")) == ["4 of 4 would be on target"]
}

test "with no visual loss allowed, it says what's out of reach" {
  tab = open_small_board()
  tab.click("Route")
  tab.click("No loss")
  expect tab.texts(css(".what > b")) == ["Lazy AI"]
  expect tab.texts(css(".shortfall")) == [
    "Cave needs another 4.00 ms off drawing. The largest cost left there is Shadows, at 20.00 ms.",
    "Docks needs another 6.00 ms off drawing. The largest cost left there is Shadows, at 16.00 ms.",
  ]
}

test "there's no route when there's nothing to do" {
  var board = small_board()
  board.target_fps = 30
  tab = open_with(board)
  tab.click("Route")
  expect tab.is_visible("Every scene is on target. Ship it!")

  empty = open_with(sample.empty_board())
  empty.click("Route")
  expect empty.is_visible("Add some scenes and fixes, and a route will appear here.")
}
