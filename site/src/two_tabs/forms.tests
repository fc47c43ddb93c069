// A form or a cell that's open while another tab changes the board.
import test_tabs { css, open_tab, role }
import ../pages {
  add_fix, add_logic_cost, begin_scene, cards_in, change_unheard, frame_times, import_board,
  open_rows, open_small_board, open_with, other_project, saved_board,
}
import ../rules/example { small_shadows }
import ../rules/trade_offs { board_with, measured_cache, trade_town }

with test_tabs

test "a form for a fix that another tab has undone can't overwrite the next fix" {
  first = open_small_board()
  add_fix(first, "Undone")
  second = open_tab("/")
  second.click("Edit Undone")
  first.click("Undo last change")
  add_fix(first, "Next")

  second.click("Save fix")
  expect cards_in(first, "idea").has("Next")
  expect second.texts(role(:alert)) == ["That has been deleted, perhaps in another tab."]
}

test "a form that's open when another tab starts an empty board can't overwrite its first fix" {
  first = open_small_board()
  second = open_tab("/")
  second.click("Edit Lazy AI")
  for step in ["More", "Start an empty board", "Replace"] { first.click(step) }
  add_fix(first, "Fresh")

  second.click("Save fix")
  expect cards_in(first, "idea") == ["Fresh"]
}

test "a scene's form doesn't bring back a time whose cost another tab has undone" {
  first = open_small_board()
  first.click("Scene times")
  add_logic_cost(first, "Audio")
  second = open_tab("/")
  second.click("Edit scene Menu")
  second.type("Audio", "30")
  first.click("Undo last change")
  second.click("Save scene")

  add_logic_cost(first, "Network")
  first.reload()
  expect frame_times(first) == ["24.00 ms", "26.00 ms", "25.00 ms", "4.00 ms"]
}

const changed_elsewhere =
  "Another tab has changed this since you opened it. Cancel, and open it again."

test "a fix's form doesn't erase a measurement and a merge from another tab" {
  first = open_small_board()
  second = open_tab("/")
  second.click("Edit Lazy AI")
  first.click("Measure Lazy AI")
  first.type("Before, ms", "20")
  first.type("After, ms", "10")
  first.click("Save fix")
  first.click("Merge Lazy AI")

  second.type("Note", "Guards stand still")
  second.click("Save fix")
  expect cards_in(first, "merged") == ["Lazy AI"] and frame_times(first)[2] == "15.00 ms"
  expect second.texts(role(:alert)) == [changed_elsewhere]
  expect second.value("Note") == "Guards stand still"
}

test "a scene's form doesn't bring back the times from before another tab's new baseline" {
  first = open_small_board()
  first.click("Merge Small shadows")
  second = open_tab("/")
  second.click("Edit scene Cave")
  first.click("Scene times")
  first.click("Start a new baseline")

  second.type("Name", "Grotto")
  second.click("Save scene")
  expect frame_times(first)[0] == "14.00 ms"
  expect second.texts(role(:alert)) == [changed_elsewhere]
  expect second.has_text(css("dialog"), "these times must now include “Small shadows”.")
}

test "a form still saves when another tab has changed only other things" {
  first = open_small_board()
  second = open_tab("/")
  (form, field, button) =
    each(("Edit Lazy AI", "Title", "Save fix"), ("Edit scene Cave", "Name", "Save scene"))

  second.click(form)
  first.click("Merge Small shadows")
  first.click("Scene times")
  add_logic_cost(first, "Audio")
  second.type(field, "Renamed")
  second.click(button)
  expect second.is_visible("Renamed") and cards_in(second, "merged") == ["Small shadows"]
}

test "a form that's open when another tab imports a board can't delete a fix of that board" {
  first = open_small_board()
  second = open_tab("/")
  second.click("Edit Lazy AI")
  import_board(first, other_project())
  first.click("Replace")

  second.click("Delete fix")
  expect cards_in(first, "trying") == ["Stranger"]
}

test "a time that was typed for one cost doesn't go to another when a board is imported" {
  first = open_small_board()
  second = open_tab("/")
  second.click("Add scene")
  second.type("Name", "Bridge")
  second.type("Shadows", "30")
  import_board(first, other_project())
  first.click("Replace")

  second.click("Save scene")
  first.click("Scene times")
  expect first.value("Audio in Bridge") == "0.00"
}

test "a fix that another tab has deleted can't be saved, until that's undone" {
  tab = open_small_board()
  tab.click("Edit Lazy AI")
  other = open_tab("/")
  other.click("Edit Lazy AI")
  other.click("Delete fix")
  tab.click("Save fix")
  expect tab.texts(role(:alert)) == ["That has been deleted, perhaps in another tab."]

  other.click("Undo")
  tab.click("Save fix")
  expect cards_in(tab, "trying") == ["Lazy AI"] and not tab.is_visible("Save fix")
}

test "a new fix isn't saved if another tab has deleted its cost" {
  tab = open_with(board_with([]))
  tab.click("New fix")
  for (field, text) in [("Title", "Sleep"), ("Cost", "AI"), ("Estimate, % less", "50")] {
    tab.type(field, text)
  }

  other = open_tab("/")
  for step in ["Scene times", "Edit costs", "Delete AI"] { other.click(step) }
  tab.click("Save fix")
  expect tab.texts(role(:alert)) == ["One of its costs has been deleted, perhaps in another tab."]
  expect tab.value("Title") == "Sleep" and saved_board(tab).fixes.is_empty()
}

test "a form is saved without the measurement of a scene that another tab has deleted" {
  tab = open_with(board_with([measured_cache()]))
  open_rows(tab)
  tab.type("Shadows in Town, after", each("14", ""))
  tab.type("Shadows in Field, after", "20")
  other = open_tab("/")
  for step in ["Edit scene Town", "Delete scene"] { other.click(step) }
  tab.click("Save fix")
  expect frame_times(other) == ["20.00 ms", "20.90 ms"]
}

test "a merge that this tab wasn't told of stops the save, and the form then asks" {
  tab = open_small_board()
  begin_scene(tab, "Docks", "10", "30")
  change_unheard(tab, board => board.move_fix(small_shadows, :merged))
  theirs = saved_board(tab)
  tab.click("Save scene")
  expect tab.has_text(role(:alert), "Another tab has changed the merged fixes.")
  expect saved_board(tab) == theirs

  tab.click("Today's build")
  tab.click("Save scene")
  expect frame_times(tab) == ["14.00 ms", "24.00 ms", "25.00 ms", "2.00 ms", "30.00 ms"]
}

test "a paste into a scene that another tab has deleted says so, if this one wasn't told" {
  tab = open_with(board_with([]))
  tab.click("Scene times")
  change_unheard(tab, board => board.remove_scene(trade_town))
  theirs = saved_board(tab)
  tab.paste("AI in Town", "11\n12")
  expect tab.is_visible("Nothing was pasted, since another tab has deleted that scene or cost.")
  expect saved_board(tab) == theirs
}
