import json
import test_tabs { wait }
import ./pages { add_fix, cards_in, frame_times, import_board, open_small_board, other_project }
import ./rules/example { small_board }

with test_tabs

test "Undo and Redo step through the changes" {
  tab = open_small_board()
  expect tab.is_disabled("Undo last change")
  tab.click("Start Flat water")
  tab.click("Merge Small shadows")

  tab.click("Undo last change")
  expect frame_times(tab)[0] == "24.00 ms"
  expect cards_in(tab, "trying") == ["Lazy AI", "Flat water"]
  tab.click("Undo last change")
  expect cards_in(tab, "trying") == ["Lazy AI"] and tab.is_disabled("Undo last change")

  tab.click("Redo")
  tab.click("Redo")
  tab.reload()
  expect cards_in(tab, "merged") == ["Small shadows"]
}

test "changes and Undo go on while storage is full, and are saved once it isn't" {
  tab = open_small_board()
  tab.set_storage_full(true)
  for title in ["Kept", "Undone"] { add_fix(tab, title) }
  tab.click("Undo last change")
  tab.set_storage_full(false)
  tab.click("Start Flat water")
  tab.reload()
  expect cards_in(tab, "idea") == ["Kept", "Sleepy physics"]
}

test "a toast's Undo is only for the change that it names" {
  tab = open_small_board()
  tab.click("Merge Small shadows")
  expect tab.is_visible("Merged “Small shadows”. That makes 2 scenes on target.")
  tab.click("Undo")
  expect cards_in(tab, "merged") == []

  tab.click("Merge Small shadows")
  tab.click("Start Flat water")
  expect not tab.is_visible("Undo")
}

test "importing the board that's already there offers no Undo of the change before" {
  tab = open_small_board()
  tab.click("Merge Small shadows")
  wait(10s)  // The merge's own toast has gone by then.
  tab.click("Export this board")
  import_board(tab, tab.downloads()[0].body)
  tab.click("Replace")
  if tab.is_visible("Undo") { tab.click("Undo") }
  expect cards_in(tab, "merged") == ["Small shadows"]
}

test "a toast's Undo goes when a form opens" {
  tab = open_small_board()
  tab.click("Merge Small shadows")
  tab.click("Edit Small shadows")
  expect not tab.is_visible("Undo")
}

test "a tick on an imported fix doesn't pass to another fix when the import is undone" {
  tab = open_small_board()
  import_board(tab, other_project())
  tab.click("Replace")
  tab.click("What if Stranger")
  tab.click("Undo last change")
  expect not tab.is_checked("What if Lazy AI")
}

test "a file that has used up every id doesn't stop fixes from being added" {
  tab = open_small_board()
  text = json.encode(small_board()).replace(`"next_id":13`, `"next_id":` + "{Int.max_value()}")
  import_board(tab, text.bytes)
  tab.click("Replace")
  add_fix(tab, "Next")
  expect cards_in(tab, "idea").has("Next")
}
