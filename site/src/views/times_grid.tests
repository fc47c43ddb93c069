import test_tabs { BrowserTab, css, open_tab, role }
import ../pages { frame_times, open_small_board, open_with, saved_board }
import ../rules/trade_offs { board_with, timed_cache }

with test_tabs

test "a time that's typed in the grid changes its scene" {
  tab = open_small_board()
  tab.click("Scene times")
  expect tab.texts(css("thead th")) == ["Scene", "AI", "Physics", "Shadows", "Water"]
  tab.type("Water in Docks", "12.5")
  tab.press("enter")
  expect frame_times(tab) == ["24.00 ms", "28.50 ms", "25.00 ms", "4.00 ms"]

  tab.type("Shadows in Docks", "")
  tab.press("enter")
  expect frame_times(tab)[1] == "24.00 ms"
}

test "a pasted block is one step, and isn't taken if a cell is wrong" {
  tab = open_small_board()
  tab.click("Scene times")
  tab.paste("Shadows in Cave", "30\t1\n-5\t2")
  expect tab.is_visible("Nothing was pasted, since “-5” isn't a time from 0 to 9999.99.")
  tab.paste("Shadows in Cave", "30\t1\t1")
  expect tab.is_visible("Nothing was pasted, since that block runs off the table.")
  expect frame_times(tab)[..2] == ["24.00 ms", "26.00 ms"]

  tab.paste("Shadows in Cave", "30\t1\n25\t2\n")
  expect frame_times(tab)[..2] == ["31.00 ms", "27.00 ms"]
  expect tab.value("Shadows in Cave") == "30.00"
  tab.click("Undo last change")
  expect frame_times(tab)[..2] == ["24.00 ms", "26.00 ms"]
}

fn leave_cell(tab: BrowserTab, way: Str) {
  if way == "click" { tab.click(role(:tab, "Board")) } else { tab.press(way) }
  tab.click(role(:tab, "Scene times"))
}

test "a block that's pasted into a cleared cell keeps its first time, in one step for Undo" {
  set_time_limit(120s)
  tab = open_tab("/")
  tab.click("Scene times")
  row = tab.texts(css("tbody b")).find("Pine forest") else panic("it's in the sample")
  tab.type("Shadows in Pine forest", "")
  tab.paste("Shadows in Pine forest", "15\t14")
  leave_cell(tab, each("tab", "enter", "click"))

  next = each("look", "reload", "undo")
  if next == "reload" { tab.reload() }
  if next == "undo" { tab.click("Undo last change") }
  tab.click(role(:tab, "Scene times"))
  expect (tab.value("Shadows in Pine forest"), tab.value("Geometry in Pine forest"))
    == if next == "undo" { ("14.60", "13.40") } else { ("15.00", "14.00") }
  expect frame_times(tab)[row] == if next == "undo" { "38.60 ms" } else { "39.60 ms" }
  expect tab.texts(css(".score")) == ["2 of 8 scenes on target"]
}

test "a block replaces half-typed text, and a refused one puts the saved time back" {
  tab = open_with(board_with([]))
  tab.click("Scene times")
  for (cell, typed, block) in [
    ("AI in Town", "7", "11\t25"),
    ("Shadows in Field", "", "12\n19"),
    ("Shadows in Town", "", "fast\n13"),
  ] {
    tab.type(cell, typed)
    tab.paste(cell, block)
    tab.press("tab")
  }

  expect tab.is_visible("Nothing was pasted, since “fast” isn't a time from 0 to 9999.99.")
  expect ["AI in Town", "Shadows in Town", "Shadows in Field", "Shadows in Cave"].map(
    cell => tab.value(cell)
  ) == ["11.00", "25.00", "12.00", "19.00"]
}

test "whatever was typed in a cell, a block is saved whole, or else changes nothing" {
  set_time_limit(120s)
  tab = open_with(board_with([]))
  tab.click("Scene times")
  typed = each("", "7", "7.", "fast")
  var expected = [[10, 24], [19, 12], [10, 22]]
  for _ in 0..8 {
    (top, left) = (Random.below(3), Random.below(2))
    (height, width) = [(1, 2), (2, 1), (2, 2)][Random.below(3)]

    // With so few times, a block often starts with the one that's saved already.
    block = List.filled_by(height, _ => List.filled_by(width, _ => 10 + Random.below(2)))
    junk = ["", "", "x"][Random.below(3)]
    cell = "{["AI", "Shadows"][left]} in {["Town", "Field", "Cave"][top]}"
    tab.type(cell, typed)
    tab.paste(cell, block.map(row => row.map(time => "{time}").join("\t")).join("\n") + junk)
    if junk == "" and top + height <= 3 and left + width <= 2 {
      for down, row in block {
        for across, time in row { expected[top + down][left + across] = time }
      }
    }

    expect tab.value(cell) == "{expected[top][left]}.00"
    tab.press(["tab", "enter"][Random.below(2)])
    expect saved_board(tab).scenes.map((_, scene) => scene.times.map((_, time) => "{time}"))
      == expected.map(row => row.map(time => "{time}.00"))
  }
}

test "in Scene times, a block's short row leaves the cells beyond it alone" {
  tab = open_with(board_with([timed_cache()]))
  tab.click("Scene times")
  tab.paste("AI in Town", "11\t25\n18")
  cells = ["AI in Town", "Shadows in Town", "AI in Field", "Shadows in Field"]
  expect cells.map(cell => tab.value(cell)) == ["11.00", "25.00", "18.00", "12.00"]
}
