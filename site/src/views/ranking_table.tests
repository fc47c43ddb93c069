import test_tabs { css }
import ../pages { frame_times, open_small_board, open_with }
import ../rules/sample

with test_tabs

test "the table has each remaining fix's figures, best first" {
  tab = open_small_board()
  tab.click("Ranking")
  expect tab.texts(css(".named button"))
    == ["Small shadows", "Lazy AI", "Flat water", "Sleepy physics"]
  expect tab.texts(css("tbody td:nth-child(3)")) == ["+1 Cave", "+1 Field", "0", "0"]
  expect tab.texts(css("tbody td:nth-child(4)")) == ["6.00 ms", "5.00 ms", "4.00 ms", "1.25 ms"]
  expect tab.texts(css("tbody td:nth-child(7)")) == ["Slight", "None", "Obvious", "None"]

  tab.click("Days")
  expect tab.texts(css("tbody td:nth-child(5)")) == ["0.5", "1.0", "2.0", "3.0"]
  tab.click("What if Flat water")
  expect frame_times(tab)[0] == "22.00 ms"
}

test "an empty table says so" {
  tab = open_with(sample.empty_board())
  tab.click("Ranking")
  expect tab.is_visible("There are no fixes left to rank.")
}
