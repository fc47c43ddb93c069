import test_tabs { css, open_tab, role, wait }
import ../pages { frame_times, open_small_board, open_with, side_times }
import ../rules/example
import ../rules/trade_offs { board_with, cull, merged_cull }

with test_tabs

test "a first visit shows the sample" {
  expect open_tab("/").texts(css(".score")) == ["2 of 8 scenes on target"]
}

test "each scene takes as long as its slower side" {
  tab = open_small_board()
  expect frame_times(tab) == ["24.00 ms", "26.00 ms", "25.00 ms", "4.00 ms"]
  expect tab.texts(css(".rate")) == ["41 fps", "38 fps", "40 fps", "250 fps"]
  expect side_times(tab, :logic) == ["14.00", "24.00", "25.00", "1.00"]
  expect tab.texts(css(".lane.slower .time")) == ["24.00", "26.00", "25.00", "4.00"]
  expect tab.texts(css(".on-target .name")) == ["Menu"]
  expect tab.texts(css(".score")) == ["1 of 4 scenes on target"]
}

test "the bars are drawn to one scale, with what a merged fix has saved" {
  var board = example.small_board()
  board.move_fix(example.small_shadows, :merged)
  board.add_scene(example.scene("Longest", [40]))
  tab = open_with(board)

  cave = ".scene:first-child [data-side=drawing]"
  styles = [".cost:nth-child(1)", ".cost:nth-child(2)", ".saved"].map(part => {
    tab.attribute(css("{cave} {part}"), "style") else ""
  })

  expect styles == ["width: 25%;", "width: 10%;", "width: 25%;"]
  expect tab.attribute(css(".scene:first-child .bars"), "style") == "--target: 50%;"
}

test "a scene that's tried down to exactly its budget is drawn as on target" {
  var board = example.small_board()
  board.add_scene(example.scene("Longest", [40]))
  tab = open_with(board)
  tab.click("What if Lazy AI")
  expect tab.texts(css(".on-target .name")) == ["Field", "Menu"]
  expect tab.texts(css(".time.over")) == ["24.00", "26.00", "30.00"]
  expect tab.attribute(css(".scene:last-child [data-side=logic] .saving"), "style") == "width: 25%;"
}

test "the keyboard can find out what's left of each cost, as the mouse can from the bars" {
  tab = open_small_board()
  tab.click("Merge Small shadows")
  tab.click("What if Lazy AI")
  tab.focus("Edit scene Cave")
  tab.press("tab")
  wait(1s)
  expect tab.texts(role(:tooltip))
    == ["AI: 12.00 ms, Physics: 8.00 ms, Shadows: 8.00 ms, Water: 10.00 ms"]
}

test "the bars show growth, and the scale makes room for it" {
  tab = open_with(board_with([merged_cull(), cull(added: 29)]))
  expect tab.count(css(".growing")) == 0
  tab.click("What if Cull")

  // Field's logic was entered as 19 ms, is 21 today, and would be 50.
  field = ".scene:nth-child(2) [data-side=logic]"
  styles = [".cost", ".saving", ".saved", ".grown", ".growing"].map(part => {
    tab.attribute(css("{field} {part}"), "style") else ""
  })

  expect styles == [
    "width: 100%;",
    "width: 0%;",
    "width: 0%;",
    "inset-inline-start: 38%; width: 4%;",
    "inset-inline-start: 42%; width: 58%;",
  ]
  expect tab.count(css("[data-side=drawing] :is(.grown, .growing)")) == 0
}
