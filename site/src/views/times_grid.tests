import test_tabs { css, role }
import ../pages { frame_times, open_small_board }

with test_tabs

test "a time that's typed in the grid changes its scene" {
  tab = open_small_board()
  tab.click("Scene times")
  expect tab.texts(css("thead th")) == ["Scene", "AI", "Physics", "Shadows", "Water"]
  tab.type("Water in Docks", "12.5")
  tab.press("enter")
  expect frame_times(tab) == ["24.00 ms", "28.50 ms", "25.00 ms", "4.00 ms"]

  tab.type("Shadows in Docks", "")
  tab.press("enter")
  expect frame_times(tab)[1] == "24.00 ms"
}

test "a pasted block is one step, and isn't taken if a cell is wrong" {
  tab = open_small_board()
  tab.click("Scene times")
  tab.paste("Shadows in Cave", "30\t1\n-5\t2")
  expect tab.is_visible("Nothing was pasted, since “-5” isn't a time from 0 to 9999.99.")
  tab.paste("Shadows in Cave", "30\t1\t1")
  expect tab.is_visible("Nothing was pasted, since that block runs off the table.")
  expect frame_times(tab)[..2] == ["24.00 ms", "26.00 ms"]

  tab.paste("Shadows in Cave", "30\t1\n25\t2\n")
  expect frame_times(tab)[..2] == ["31.00 ms", "27.00 ms"]
  expect tab.value("Shadows in Cave") == "30.00"
  tab.click("Undo last change")
  expect frame_times(tab)[..2] == ["24.00 ms", "26.00 ms"]
}

test "a new cost gets a column on its own side" {
  tab = open_small_board()
  tab.click("Scene times")
  tab.click("Edit costs")
  tab.type("New logic cost", "Audio")
  tab.press("enter")
  tab.click("Done")
  expect tab.texts(css("thead th")) == ["Scene", "AI", "Physics", "Audio", "Shadows", "Water"]

  tab.type("Audio in Field", "3")
  tab.press("enter")
  expect frame_times(tab)[2] == "28.00 ms"
}

test "a cost can't lose its name, take another's, or go while a fix needs it" {
  tab = open_small_board()
  tab.click("Scene times")
  tab.click("Edit costs")
  for (name, problem) in [
    (" ", "A cost needs a name."),
    ("AI", "There's already a cost with that name."),
  ] {
    tab.type("Name of Water", name)
    tab.press("enter")
    expect tab.texts(role(:alert)) == [problem] and tab.value("Name of Water") == "Water"
  }

  tab.click("Delete Water")
  expect tab.texts(role(:alert)) == ["A cost can't be deleted while a fix acts on it."]
  tab.type("Name of Water", "Sea")
  tab.click("Done")
  expect tab.texts(css("thead th")).last() == "Sea"
}

test "a cost that's renamed keeps its side and its times" {
  tab = open_small_board()
  tab.click("Scene times")
  tab.click("Edit costs")
  tab.type("Name of AI", "Thinking")
  tab.type("Name of Water", "Sea")
  tab.click("Done")
  expect tab.texts(css("thead th")) == ["Scene", "Thinking", "Physics", "Shadows", "Sea"]
  expect frame_times(tab) == ["24.00 ms", "26.00 ms", "25.00 ms", "4.00 ms"]
}
