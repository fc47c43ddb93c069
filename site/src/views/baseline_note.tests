import test_tabs { css }
import ../pages { cards_in, frame_times, open_small_board, worth_on }

with test_tabs

test "after a new baseline, a fresh time isn't cut again by a merged fix" {
  tab = open_small_board()
  tab.click("Merge Small shadows")
  tab.click("Scene times")
  tab.click("Start a new baseline")
  expect frame_times(tab) == ["14.00 ms", "24.00 ms", "25.00 ms", "2.00 ms"]
  expect tab.value("Shadows in Cave") == "10.00" and not tab.is_visible("Start a new baseline")

  tab.type("Shadows in Cave", "11")
  tab.press("enter")
  expect frame_times(tab)[0] == "15.00 ms"

  tab.click("Board")
  expect cards_in(tab, "merged") == []
  expect worth_on(tab, "Lazy AI") == "+2 scenes Docks, Field"
  tab.click("1 archived fix")
  expect tab.texts(css(".archive b")) == ["Small shadows", "Slight visual loss."]
}
