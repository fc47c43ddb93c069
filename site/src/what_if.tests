import test_tabs { css }
import ./pages {
  add_fix, frame_times, import_board, open_small_board, open_with, side_times, worth_on,
}
import ./rules/trade_offs { board_with, cull, sleep_fix, timed_cache }

with test_tabs

test "ticked fixes show on the scenes, and leave the ranking alone" {
  tab = open_small_board()
  tab.click("What if Small shadows")
  tab.click("What if Lazy AI")
  expect frame_times(tab) == ["14.00 ms", "20.00 ms", "20.00 ms", "2.00 ms"]
  expect tab.texts(css(".was")) == ["24.00", "26.00", "25.00", "4.00"]
  expect tab.texts(css(".score")) == ["4 of 4 would be on target"]
  expect tab.texts(css(".basis")) == ["With 2 more fixes, in 4 days. Today it's 1."]
  expect worth_on(tab, "Lazy AI") == "+1 scene Field"

  tab.click("Clear")
  expect frame_times(tab) == ["24.00 ms", "26.00 ms", "25.00 ms", "4.00 ms"]
  expect not tab.is_checked("What if Lazy AI")
}

test "a new fix doesn't inherit the tick of one that was undone" {
  tab = open_small_board()
  add_fix(tab, "First")
  tab.click("What if First")
  tab.click("Undo last change")
  add_fix(tab, "Second")
  expect not tab.is_checked("What if Second")
}

test "a ticked fix that's merged isn't counted twice" {
  tab = open_small_board()
  tab.click("What if Small shadows")
  tab.click("Merge Small shadows")
  expect frame_times(tab) == ["14.00 ms", "24.00 ms", "25.00 ms", "2.00 ms"]
  expect tab.texts(css(".score")) == ["2 of 4 scenes on target"]
}

test "a fix stops being tried when it's unticked, or a board is imported" {
  tab = open_small_board()
  for title in ["Small shadows", "Lazy AI", "Small shadows"] { tab.click("What if {title}") }
  expect frame_times(tab) == ["24.00 ms", "26.00 ms", "20.00 ms", "4.00 ms"]

  tab.click("Export this board")
  import_board(tab, tab.downloads()[0].body)
  tab.click("Replace")
  expect frame_times(tab)[2] == "25.00 ms"
}

test "a trial names the scenes that it gains and loses" {
  tab = open_with(board_with([cull(), sleep_fix()]))
  tab.click("What if Cull")
  expect tab.texts(css(".changes")) == ["+2 scenes Town, Cave −1 scene Loses Field"]
  tab.click("What if Sleep")
  expect tab.texts(css(".changes")) == ["+2 scenes Town, Cave"]
  expect side_times(tab, :logic)[1] == "11.50"
}

test "the keyboard clears What if, and undoes and redoes a merge" {
  tab = open_with(board_with([timed_cache(:measured)]))
  without_cache: List<Text> = ["24.00 ms", "19.00 ms", "22.00 ms"]
  with_cache: List<Text> = ["18.00 ms", "19.00 ms", "17.60 ms"]
  tab.click("What if Cache")
  expect frame_times(tab) == with_cache
  tab.press("c")
  expect frame_times(tab) == without_cache

  tab.click("Merge Cache")
  tab.press("ctrl+z")
  expect frame_times(tab) == without_cache
  tab.press("ctrl+shift+z")
  expect frame_times(tab) == with_cache
}
