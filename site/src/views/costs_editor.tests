import test_tabs { css, role }
import ../pages { frame_times, open_small_board, open_with }
import ../rules/trade_offs { board_with }

with test_tabs

test "a new cost gets a column on its own side" {
  tab = open_small_board()
  tab.click("Scene times")
  tab.click("Edit costs")
  tab.type("New logic cost", "Audio")
  tab.press("enter")
  tab.click("Done")
  expect tab.texts(css("thead th")) == ["Scene", "AI", "Physics", "Audio", "Shadows", "Water"]

  tab.type("Audio in Field", "3")
  tab.press("enter")
  expect frame_times(tab)[2] == "28.00 ms"
}

test "a cost can't lose its name, take another's, or go while a fix needs it" {
  tab = open_small_board()
  tab.click("Scene times")
  tab.click("Edit costs")
  for (name, problem) in [
    (" ", "A cost needs a name."),
    ("AI", "There's already a cost with that name."),
  ] {
    tab.type("Name of Water", name)
    tab.press("enter")
    expect tab.texts(role(:alert)) == [problem] and tab.value("Name of Water") == "Water"
  }

  tab.click("Delete Water")
  expect tab.texts(role(:alert)) == ["A cost can't be deleted while a fix acts on it."]
  tab.type("Name of Water", "Sea")
  tab.click("Done")
  expect tab.texts(css("thead th")).last() == "Sea"
}

test "a cost that's renamed keeps its side and its times" {
  tab = open_small_board()
  tab.click("Scene times")
  tab.click("Edit costs")
  tab.type("Name of AI", "Thinking")
  tab.type("Name of Water", "Sea")
  tab.click("Done")
  expect tab.texts(css("thead th")) == ["Scene", "Thinking", "Physics", "Shadows", "Sea"]
  expect frame_times(tab) == ["24.00 ms", "26.00 ms", "25.00 ms", "4.00 ms"]
}

test "a deleted cost takes its times with it, until its message's Undo brings them back" {
  tab = open_with(board_with([]))
  for step in ["Scene times", "Edit costs", "Delete AI"] { tab.click(step) }
  expect tab.is_visible("Deleted “AI” and its times.")
  expect frame_times(tab) == ["24.00 ms", "12.00 ms", "22.00 ms"]
  tab.click("Undo")
  expect frame_times(tab) == ["24.00 ms", "19.00 ms", "22.00 ms"]
}
