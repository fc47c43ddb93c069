// A scene's form that's open while another tab starts a new baseline.
import json
import test_tabs { BrowserTab, css, open_tab, role }
import ../pages { begin_scene, change_unheard, frame_times, import_board, open_with, saved_board }
import ../rules/baseline { start_new_baseline }
import ../rules/example { measured }
import ../rules/fix { Fix }
import ../rules/trade_offs { board_with, half, trade_ai, trade_town }

with test_tabs

fn begin_dock(tab: BrowserTab) { begin_scene(tab, "Dock", "10", "30") }

fn start_baseline(tab: BrowserTab) {
  for step in ["Scene times", "Start a new baseline", "Board"] { tab.click(step) }
}

const reason = "Another tab has started a new baseline, so these times must now include"

test "after another tab's baseline, a scene's first save is refused, and its form keeps its typing" {
  tab = open_with(board_with([half()]))
  begin_dock(tab)
  tab.click("Before the merged fixes")
  expect tab.texts(css(".verdict strong")) == ["A frame takes 15.00 ms (66 fps)."]
  start_baseline(open_tab("/"))
  tab.click("Save scene")
  expect frame_times(tab).size == 3 and tab.has_text(role(:alert), reason)
  expect ["Name", "AI", "Shadows"].map(field => tab.value(field)) == ["Dock", "10", "30"]

  tab.type("Shadows", "15")
  expect tab.has_text(css("dialog"), "{reason} “Half”.")
  expect not tab.has_text(css("dialog"), "without the board's fixes")
  tab.click("Save scene")
  expect frame_times(tab) == ["12.00 ms", "19.00 ms", "11.00 ms", "15.00 ms"]
}

test "another tab's baseline doesn't stop the save of a scene from today's build" {
  tab = open_with(board_with([half()]))
  begin_dock(tab)
  tab.click("Today's build")
  start_baseline(open_tab("/"))
  expect not tab.has_text(css("dialog"), reason)
  tab.click("Save scene")
  expect frame_times(tab) == ["12.00 ms", "19.00 ms", "11.00 ms", "30.00 ms"]
}

type Way = by_button | by_a_scene | after_a_merge | before_a_merge | unheard | by_redo

test "however a baseline starts, no scene is saved until its form has been refused for that" {
  set_time_limit(120s)
  (way, form) = (each(Way.all), each("new", "new with no build", "old"))

  // Half leaves Cave alone, so the baseline doesn't change that scene.
  first = Fix {
    ..half(),
    only_in: [trade_town],
    stage: if way == :after_a_merge { :measured } else { :merged },
  }

  tab = open_with(board_with([first, Fix { ..first, title: "Next", stage: :measured }]))
  other = open_tab("/")
  if way == :by_redo { start_baseline(other) }
  if form == "old" { tab.click("Edit scene Cave") } else { begin_dock(tab) }
  if way == :by_redo { other.click("Undo last change") }
  if way == :after_a_merge { other.click("Merge Half") }
  if form != "new with no build" or way == :by_redo {
    for build in ["Today's build", "Before the merged fixes"] { tab.click(build) }
  }

  match way {
    :by_a_scene => for step in ["Edit scene Town", "Today's build", "Save scene"] {
      other.click(step)
    }
    :by_redo => other.click("Redo")
    :unheard => change_unheard(tab, board => start_new_baseline(edit board))
    else => start_baseline(other)
  }

  if way == :before_a_merge { other.click("Merge Next") }
  theirs_now = saved_board(tab)
  for is_first in [true, false] {
    if tab.count(role(:radio)) > 0 { tab.click("Before the merged fixes") }
    tab.type("Shadows", "15")
    tab.click("Save scene")
    expect (saved_board(tab) == theirs_now) == is_first
    expect (tab.count(role(:alert), showing: reason) == 1) == is_first
  }

  expect frame_times(tab).last() == "15.00 ms"
}

test "a double click on Save doesn't get past the refusal for another tab's baseline" {
  tab = open_with(board_with([half()]))
  begin_dock(tab)
  start_baseline(open_tab("/"))
  tab.double_click("Save scene")
  expect frame_times(tab).size == 3 and tab.has_text(role(:alert), reason)
}

test "if another tab undoes the baseline that stopped a save, the form asks for the build again" {
  tab = open_with(board_with([half()]))
  other = open_tab("/")
  begin_dock(tab)
  tab.click("Before the merged fixes")
  start_baseline(other)
  tab.click("Save scene")
  tab.type("Shadows", "15")
  other.click("Undo last change")
  tab.click("Save scene")
  expect tab.texts(role(:alert)) == ["Choose which build these times are from."]
}

test "a baseline from before a scene's form opened doesn't stop its save" {
  tab = open_with(board_with([half()]))
  start_baseline(open_tab("/"))
  begin_dock(tab)
  tab.click("Save scene")
  expect frame_times(tab).last() == "30.00 ms"
}

test "each of another tab's baselines stops one save, and the form names all that they archived" {
  sleep = Fix { title: "Sleep", stage: :measured, cuts: measured(trade_ai, 50, 10, 5) }
  tab = open_with(board_with([half(), sleep]))
  other = open_tab("/")
  begin_dock(tab)
  tab.click("Before the merged fixes")
  for (merges_sleep, named) in [(false, "“Half”"), (true, "“Half”, “Sleep”")] {
    if merges_sleep { other.click("Merge Sleep") }
    start_baseline(other)
    tab.click("Save scene")
    expect frame_times(tab).size == 3 and tab.has_text(role(:alert), reason)
    expect tab.texts(css("dialog .warning")) == ["{reason} {named}."]
  }

  tab.type("AI", "5")
  tab.type("Shadows", "15")
  tab.click("Save scene")
  expect frame_times(tab) == ["12.00 ms", "9.50 ms", "11.00 ms", "15.00 ms"]
}

test "another tab's import of a board with an archive stops a scene's save, as a baseline does" {
  var imported = board_with([half()])
  start_new_baseline(edit imported)
  tab = open_with(board_with([]))
  begin_dock(tab)
  other = open_tab("/")
  import_board(other, json.encode(imported).bytes)
  other.click("Replace")
  tab.click("Save scene")
  expect tab.has_text(role(:alert), reason)
  expect tab.texts(css("dialog .warning")) == ["{reason} “Half”."]
  expect saved_board(tab).scenes.size == 3
}
