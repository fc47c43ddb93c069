import test_tabs { css }
import ../pages { open_small_board, open_with }
import ../rules/example { four_slow_scenes, guessed, shadows, small_board }
import ../rules/fix { Fix }
import ../rules/plain { generate_port }
import ../rules/sample
import ../rules/trade_offs { board_with, cache, cull, docks_with, sleep_fix, trade_shadows }

with test_tabs

test "the route has just the fixes that are needed, and what each step gains" {
  tab = open_small_board()
  tab.click("Route")
  expect tab.is_visible("2 fixes and 4 days to have 4 of 4 scenes on target")
  expect tab.texts(css(".what > b")) == ["Small shadows", "Lazy AI"]
  expect tab.texts(css(".gain small")) == ["+ Cave", "+ Docks, Field"]
  expect tab.count(css("li:first-child .pips .on")) == 2
  expect tab.attribute(css("li:last-child .span"), "style")
    == "margin-inline-start: 25%; width: 75%;"

  tab.click("Try this route")
  expect tab.texts(css(".score")) == ["4 of 4 would be on target"]
}

test "with no visual loss allowed, the route says what's out of reach" {
  tab = open_small_board()
  tab.click("Route")
  tab.click("No loss")
  expect tab.texts(css(".what > b")) == ["Lazy AI"]
  expect tab.texts(css(".shortfall")) == [
    "Cave needs another 4.00 ms off drawing. The largest cost left there is Shadows, at 20.00 ms.",
    "Docks needs another 6.00 ms off drawing. The largest cost left there is Shadows, at 16.00 ms.",
  ]
}

test "there's no route when there's nothing to do" {
  var board = small_board()
  board.target_fps = 30
  tab = open_with(board)
  tab.click("Route")
  expect tab.is_visible("Every scene is on target. Ship it!")

  empty = open_with(sample.empty_board())
  empty.click("Route")
  expect empty.is_visible("Add some scenes and fixes, and a route will appear here.")
}

test "one 5-day fix is suggested in place of four 4-day ones" {
  var board = four_slow_scenes()
  board.add_fix(Fix { title: "All", cuts: guessed(shadows, 25), days: 5 })
  tab = open_with(board)
  tab.click("Route")
  expect tab.is_visible("1 fix and 5 days to have 4 of 4 scenes on target")
}

test "the sample's routes are the best that there are" {
  tab = open_with(sample.sample_board())
  tab.click("Route")
  expect tab.is_visible("4 fixes and 7.5 days to have 7 of 8 scenes on target")
  expect not tab.has_text(css("main"), "there may be a better one")
  tab.click("No loss")
  expect tab.is_visible("3 fixes and 5.5 days to have 6 of 8 scenes on target")
  expect not tab.has_text(css("main"), "there may be a better one")
}

test "a route that can't have every scene takes the quickest way to the most, and lists the rest" {
  tab = open_with(board_with([cull(), cache()]))
  tab.click("Route")
  expect tab.texts(css("main h2"))
    == ["1 fix and 1 day to have 2 of 3 scenes on target", "Left slow by this route"]
  expect tab.texts(css(".what > b")) == ["Cache"]
  expect tab.texts(css(".shortfall")) == [
    "Town needs another 1.60 ms off drawing. The largest cost left there is Shadows, at 21.60 ms.",
  ]
}

test "a route says which scenes it loses" {
  tab = open_with(board_with([cull(), cache(days: 3)]))
  tab.click("Route")
  expect tab.texts(css(".what > b")) == ["Cull"]
  expect tab.texts(css(".gain small")) == ["+ Town, Cave", "− Loses Field"]
  expect tab.texts(css(".shortfall")) == [
    "Field is lost, and needs another 1.00 ms off logic. The largest cost left there is AI, at 21.00 ms.",
  ]
}

test "a later step can win back a scene that an earlier one lost" {
  tab = open_with(board_with([cull(), cache(days: each(1, 3)), sleep_fix()]))
  tab.click("Route")
  expect tab.texts(css("main h2")) == ["2 fixes and 6 days to have 3 of 3 scenes on target"]
  expect tab.texts(css(".what > b")) == ["Cull", "Sleep"]
  expect tab.texts(css(".gain small")) == ["+ Town, Cave", "− Loses Field", "+ Field"]
}

test "a route's step that gains no scene says that it sets up a later one" {
  var board = board_with([sleep_fix(), Fix { title: "Halve", cuts: guessed(trade_shadows, 50) }])
  for id in board.scenes.keys() { board.remove_scene(id) }
  board.add_scene(example.scene("Dock", [29, 30]))
  tab = open_with(board)
  tab.click("Route")
  expect tab.texts(css("main h2")) == ["2 fixes and 5 days to have 1 of 1 scene on target"]
  expect tab.texts(css(".what > b")) == ["Halve", "Sleep"]
  expect tab.texts(css(".gain small")) == ["Sets up a later step", "+ Dock"]
}

test "a route with no steps still lists the scenes that are slow" {
  tab = open_with(docks_with([cull(), sleep_fix()]))
  tab.click("Route")
  expect tab.is_visible("These fixes can't put more scenes on target than there are today.")
  expect tab.count(css(".what")) == 0 and tab.texts(css(".shortfall b")) == ["Docks", "Docks"]
}

// `stet profile` on this test shows how long Route takes to open.
test "with 80 fixes, 40 scenes and 16 costs, the route's search gives up and says so" {
  set_time_limit(120s)
  tab = open_with(generate_port(1).board())
  tab.click("Route")
  expect tab.has_text(css("main h2"), "to have 40 of 40 scenes on target")
  expect tab.has_text(css("main"), "there may be a better one")
}

test "with 80 fixes of which half add time, the route's search gives up and says so" {
  set_time_limit(120s)
  tab = open_with(generate_port(1).with_trades(1, 50, 100).board())
  tab.click("Route")
  expect tab.has_text(css("main h2"), "of 40 scenes on target")
  expect tab.has_text(css("main"), "there may be a better one")
}
