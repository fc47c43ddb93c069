import json
import test_tabs { BrowserTab, css, open_tab, role, wait }
import ./pages {
  add_fix, add_logic_cost, cards_in, change_unheard, frame_times, import_board, open_small_board,
  saved_board,
}
import ./rules/example { small_board }

with test_tabs

test "Undo and Redo step through the changes" {
  tab = open_small_board()
  expect tab.is_disabled("Undo last change")
  tab.click("Start Flat water")
  tab.click("Merge Small shadows")

  tab.click("Undo last change")
  expect frame_times(tab)[0] == "24.00 ms"
  expect cards_in(tab, "trying") == ["Lazy AI", "Flat water"]
  tab.click("Undo last change")
  expect cards_in(tab, "trying") == ["Lazy AI"] and tab.is_disabled("Undo last change")

  tab.click("Redo")
  tab.click("Redo")
  tab.reload()
  expect cards_in(tab, "merged") == ["Small shadows"]
}

test "changes and Undo go on while storage is full, and are saved once it isn't" {
  tab = open_small_board()
  tab.set_storage_full(true)
  for title in ["Kept", "Undone"] { add_fix(tab, title) }
  tab.click("Undo last change")
  tab.set_storage_full(false)
  tab.click("Start Flat water")
  tab.reload()
  expect cards_in(tab, "idea") == ["Kept", "Sleepy physics"]
}

test "a toast's Undo is only for the change that it names" {
  tab = open_small_board()
  tab.click("Merge Small shadows")
  expect tab.is_visible("Merged “Small shadows”. That makes 2 scenes on target.")
  tab.click("Undo")
  expect cards_in(tab, "merged") == []

  tab.click("Merge Small shadows")
  tab.click("Start Flat water")
  expect not tab.is_visible("Undo")
}

test "importing the board that's already there offers no Undo of the change before" {
  tab = open_small_board()
  tab.click("Merge Small shadows")
  wait(10s)  // The merge's own toast has gone by then.
  tab.click("Export this board")
  import_board(tab, tab.downloads()[0].body)
  tab.click("Replace")
  if tab.is_visible("Undo") { tab.click("Undo") }
  expect cards_in(tab, "merged") == ["Small shadows"]
}

test "a toast's Undo goes when a form opens" {
  tab = open_small_board()
  tab.click("Merge Small shadows")
  tab.click("Edit Small shadows")
  expect not tab.is_visible("Undo")
}

test "two tabs keep each other's changes, and neither can undo the other's" {
  first = open_small_board()
  second = open_tab("/")
  first.click("Start Flat water")
  second.click("Merge Small shadows")
  expect first.is_disabled("Undo last change")

  first.click("Start Sleepy physics")
  for tab in [first, second] {
    expect tab.texts(css(".stage .count")) == ["0", "3", "0", "1"]
  }
}

test "Undo doesn't erase another tab's work that this one wasn't told of" {
  tab = open_small_board()
  tab.click("Start Flat water")
  change_unheard(tab, board => board.project = "Theirs")
  tab.click("Undo last change")
  expect tab.value("Project") == "Theirs" and tab.is_disabled("Undo last change")
}

table Button | label: Str {
  undo       | "Undo last change"
  redo       | "Redo"
  toast      | "Undo"
  merge      | "Merge Small shadows"
  start      | "Start Flat water"
}

fn press_each(tab: BrowserTab, buttons: [Button]) {
  for button in buttons {
    target = role(:button, button.label)
    if tab.is_visible(target) and tab.is_enabled(target) { tab.click(target) }
  }
}

test "no button erases another tab's work that this one wasn't told of" {
  set_time_limit(120s)
  tab = open_small_board()
  press_each(tab, if each("toast", "redo") == "toast" { [:merge] } else { [:start, :merge, :undo] })
  change_unheard(tab, board => board.project = "Theirs")
  press_each(tab, [each(Button.all), each(Button.undo, Button.redo)])
  tab.reload()
  expect tab.value("Project") == "Theirs"
}

test "a form for a fix that another tab has undone can't overwrite the next fix" {
  first = open_small_board()
  add_fix(first, "Undone")
  second = open_tab("/")
  second.click("Edit Undone")
  first.click("Undo last change")
  add_fix(first, "Next")

  second.click("Save fix")
  expect cards_in(first, "idea").has("Next")
  expect second.texts(role(:alert)) == ["That has been deleted, perhaps in another tab."]
}

test "a form that's open when another tab starts an empty board can't overwrite its first fix" {
  first = open_small_board()
  second = open_tab("/")
  second.click("Edit Lazy AI")
  for step in ["More", "Start an empty board", "Replace"] { first.click(step) }
  add_fix(first, "Fresh")

  second.click("Save fix")
  expect cards_in(first, "idea") == ["Fresh"]
}

test "a scene's form doesn't bring back a time whose cost another tab has undone" {
  first = open_small_board()
  first.click("Scene times")
  add_logic_cost(first, "Audio")
  second = open_tab("/")
  second.click("Edit scene Menu")
  second.type("Audio", "30")
  first.click("Undo last change")
  second.click("Save scene")

  add_logic_cost(first, "Network")
  first.reload()
  expect frame_times(first) == ["24.00 ms", "26.00 ms", "25.00 ms", "4.00 ms"]
}

const changed_elsewhere =
  "Another tab has changed this since you opened it. Cancel, and open it again."

test "a fix's form doesn't erase a measurement and a merge from another tab" {
  first = open_small_board()
  second = open_tab("/")
  second.click("Edit Lazy AI")
  first.click("Measure Lazy AI")
  first.type("Before, ms", "20")
  first.type("After, ms", "10")
  first.click("Save fix")
  first.click("Merge Lazy AI")

  second.type("Note", "Guards stand still")
  second.click("Save fix")
  expect cards_in(first, "merged") == ["Lazy AI"] and frame_times(first)[2] == "15.00 ms"
  expect second.texts(role(:alert)) == [changed_elsewhere]
  expect second.value("Note") == "Guards stand still"
}

test "a scene's form doesn't bring back the times from before another tab's new baseline" {
  first = open_small_board()
  first.click("Merge Small shadows")
  second = open_tab("/")
  second.click("Edit scene Cave")
  first.click("Scene times")
  first.click("Start a new baseline")

  second.type("Name", "Grotto")
  second.click("Save scene")
  expect frame_times(first)[0] == "14.00 ms"
  expect second.texts(role(:alert)) == [changed_elsewhere]
  expect second.has_text(css("dialog"), "these times must now include “Small shadows”.")
}

test "a form still saves when another tab has changed only other things" {
  first = open_small_board()
  second = open_tab("/")
  (form, field, button) =
    each(("Edit Lazy AI", "Title", "Save fix"), ("Edit scene Cave", "Name", "Save scene"))

  second.click(form)
  first.click("Merge Small shadows")
  first.click("Scene times")
  add_logic_cost(first, "Audio")
  second.type(field, "Renamed")
  second.click(button)
  expect second.is_visible("Renamed") and cards_in(second, "merged") == ["Small shadows"]
}

// The small board's ids, in a file where they stand for other things.
fn other_project() -> List<u8> {
  json.encode(small_board()).replace("Lazy AI", "Stranger").replace("Shadows", "Audio").into_bytes()
}

test "a form that's open when another tab imports a board can't delete a fix of that board" {
  first = open_small_board()
  second = open_tab("/")
  second.click("Edit Lazy AI")
  import_board(first, other_project())
  first.click("Replace")

  second.click("Delete fix")
  expect cards_in(first, "trying") == ["Stranger"]
}

test "a time that was typed for one cost doesn't go to another when a board is imported" {
  first = open_small_board()
  second = open_tab("/")
  second.click("Add scene")
  second.type("Name", "Bridge")
  second.type("Shadows", "30")
  import_board(first, other_project())
  first.click("Replace")

  second.click("Save scene")
  first.click("Scene times")
  expect first.value("Audio in Bridge") == "0.00"
}

test "a tick on an imported fix doesn't pass to another fix when the import is undone" {
  tab = open_small_board()
  import_board(tab, other_project())
  tab.click("Replace")
  tab.click("What if Stranger")
  tab.click("Undo last change")
  expect not tab.is_checked("What if Lazy AI")
}

test "a file that has used up every id doesn't stop fixes from being added" {
  tab = open_small_board()
  text = json.encode(small_board()).replace(`"next_id":13`, `"next_id":` + "{Int.max_value()}")
  import_board(tab, text.bytes)
  tab.click("Replace")
  add_fix(tab, "Next")
  expect cards_in(tab, "idea").has("Next")
}
