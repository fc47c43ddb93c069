import test_tabs { css }
import ../pages {
  cards_in, frame_times, open_small_board, open_with, saved_board, side_times, worth_on,
}
import ../rules/trade_offs { board_with, merged_cull, sleep_fix, trade_ai, trade_field }

with test_tabs

test "after a new baseline, a fresh time isn't cut again by a merged fix" {
  tab = open_small_board()
  tab.click("Merge Small shadows")
  tab.click("Scene times")
  tab.click("Start a new baseline")
  expect frame_times(tab) == ["14.00 ms", "24.00 ms", "25.00 ms", "2.00 ms"]
  expect tab.value("Shadows in Cave") == "10.00" and not tab.is_visible("Start a new baseline")

  tab.type("Shadows in Cave", "11")
  tab.press("enter")
  expect frame_times(tab)[0] == "15.00 ms"

  tab.click("Board")
  expect cards_in(tab, "merged") == []
  expect worth_on(tab, "Lazy AI") == "+2 scenes Docks, Field"
  tab.click("1 archived fix")
  expect tab.texts(css(".archive b")) == ["Small shadows", "Slight visual loss."]
}

test "a fix shrinks added time only once a baseline has entered it" {
  tab = open_with(board_with([merged_cull(), sleep_fix()]))
  expect frame_times(tab) == ["18.00 ms", "21.00 ms", "16.50 ms"]
  tab.click("What if Sleep")
  expect side_times(tab, :logic)[1] == "11.50"
  tab.click("Clear")

  tab.click("Scene times")
  tab.click("Start a new baseline")
  expect frame_times(tab) == ["18.00 ms", "21.00 ms", "16.50 ms"]
  expect tab.value("AI in Field") == "21.00"
  tab.click("Board")
  tab.click("What if Sleep")
  expect side_times(tab, :logic)[1] == "10.50"
}

test "a baseline that would enter more than 9999.99 ms is refused, and names the scene" {
  var board = board_with([merged_cull()])
  board.set_time(trade_field, trade_ai, 9999)
  tab = open_with(board)
  expect frame_times(tab) == ["18.00 ms", "10001.00 ms", "16.50 ms"]
  tab.click("Scene times")
  tab.click("Start a new baseline")
  expect tab.has_text(css("body"), "would enter more than 9999.99 ms for a cost in Field.")
  expect saved_board(tab) == board and tab.is_disabled("Undo last change")

  tab.type("AI in Field", "9997.99")
  tab.press("enter")
  tab.click("Start a new baseline")
  expect tab.value("AI in Field") == "9999.99"
}
