import test_tabs { css }
import ../pages { frame_times, open_small_board, open_with }
import ../rules/sample
import ../rules/trade_offs { board_with, cache, cull, docks_with, sleep_fix }

with test_tabs

test "the ranking has each remaining fix's figures, best first" {
  tab = open_small_board()
  tab.click("Ranking")
  expect tab.texts(css(".named button"))
    == ["Small shadows", "Lazy AI", "Flat water", "Sleepy physics"]
  expect tab.texts(css("tbody td:nth-child(3)")) == ["+1 Cave", "+1 Field", "0", "0"]
  expect tab.texts(css("tbody td:nth-child(4)")) == ["6.00 ms", "5.00 ms", "4.00 ms", "1.25 ms"]
  expect tab.texts(css("tbody td:nth-child(7)")) == ["Slight", "None", "Obvious", "None"]

  tab.click("Days")
  expect tab.texts(css("tbody td:nth-child(5)")) == ["0.5", "1.0", "2.0", "3.0"]
  tab.click("What if Flat water")
  expect frame_times(tab)[0] == "22.00 ms"
}

test "the ranking says so when there's no fix to rank" {
  tab = open_with(sample.empty_board())
  tab.click("Ranking")
  expect tab.is_visible("There are no fixes left to rank.")
}

test "fixes rank by scenes gained less scenes lost, and then by how much nearer they get" {
  tab = open_with(board_with([cache(), cull()]))
  tab.click("Ranking")
  expect tab.texts(css(".named button")) == ["Cull", "Cache"]
  expect tab.texts(css("tbody td:nth-child(3)")) == ["+2 Town, Cave −1 Loses Field", "+1 Cave"]
  expect tab.texts(css("tbody td:nth-child(4)")) == ["5.00 ms", "4.40 ms"]

  dearer = open_with(board_with([cull(added: 3), cache()]))
  dearer.click("Ranking")
  expect dearer.texts(css(".named button")) == ["Cache", "Cull"]
  expect dearer.texts(css("tbody td:nth-child(4)")) == ["4.40 ms", "4.00 ms"]
}

test "a fix that gets further from the target ranks below one that changes nothing" {
  tab = open_with(docks_with([cull(), sleep_fix()]))
  tab.click("Ranking")
  expect tab.texts(css(".named button")) == ["Sleep", "Cull"]
  expect tab.texts(css("tbody td:nth-child(4)")) == ["0.00 ms", "1.00 ms further"]
}
