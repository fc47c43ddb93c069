import test_tabs { BrowserTab, css, open_tab, role }
import ../pages {
  begin_scene, cards_in, frame_times, on_card, open_small_board, open_with, saved_board, side_times,
  worth_on,
}
import ../rules/board { new_scene_effect }
import ../rules/example { merged_board }
import ../rules/fix { Fix, Stage }
import ../rules/plain
import ../rules/trade_offs {
  board_with, measured_cache, merged_cull, timed_cache, timings, trade_ai, trade_cave, trade_field,
  trade_shadows, trade_town,
}

with test_tabs

test "a new scene takes its slower side's time, and adds to the fixes' worth" {
  tab = open_small_board()
  tab.click("Add scene")
  tab.type("AI", "12.5")
  tab.type("Physics", "9")
  tab.type("Water", "3.25")
  expect tab.texts(css(".side h3")) == ["Logic 21.50 ms", "Drawing 3.25 ms"]
  expect tab.texts(css(".verdict strong")) == ["A frame takes 21.50 ms (46 fps)."]

  tab.click("Save scene")
  expect tab.texts(role(:alert)) == ["Give the scene a name."]
  tab.type("Name", "Bridge")
  tab.click("Save scene")
  expect frame_times(tab)[4] == "21.50 ms"
  expect worth_on(tab, "Sleepy physics") == "+1 scene Bridge"
}

test "a scene with only a name has no work, and counts as on target" {
  tab = open_with(board_with([]))
  tab.click("Add scene")
  tab.type("Name", "Dock")
  tab.click("Save scene")
  expect frame_times(tab)[3] == "0.00 ms" and tab.texts(css(".rate"))[3] == "no work"
  expect tab.texts(css(".score")) == ["2 of 4 scenes on target"]
}

test "opening and saving a scene doesn't take a merged fix off twice" {
  tab = open_small_board()
  tab.click("Merge Small shadows")
  tab.click("Edit scene Cave")
  expect tab.value("Shadows") == "20.00"
  tab.type("Water", "6")
  tab.click("Save scene")
  expect frame_times(tab)[0] == "16.00 ms"
}

test "a negative time isn't saved" {
  tab = open_small_board()
  tab.click("Edit scene Cave")
  tab.type("Shadows", "-4")
  tab.click("Save scene")
  tab.click("Cancel")
  expect frame_times(tab)[0] == "24.00 ms"
}

test "a deleted scene stops counting, and can be brought back" {
  tab = open_small_board()
  tab.click("Edit scene Cave")
  tab.click("Delete scene")
  expect worth_on(tab, "Small shadows") == "2.00 ms nearer No scene reaches the target"
  tab.click("Undo")
  expect worth_on(tab, "Small shadows") == "+1 scene Cave"
}

fn begin_docks(tab: BrowserTab) { begin_scene(tab, "Docks", "10", "30") }

test "while a fix is merged, a new scene isn't saved until its build is chosen" {
  tab = open_with(merged_board())
  begin_docks(tab)
  tab.click("Save scene")
  expect frame_times(tab) == ["12.00 ms"]
  expect tab.texts(role(:alert)) == ["Choose which build these times are from."]
  expect tab.texts(css(".verdict strong")) == ["Choose which build these times are from."]
}

test "on any board, a scene shows the frame that its form gave, and the others keep theirs" {
  set_time_limit(120s)
  boards =
    List.filled_by(20, seed => plain.generate(u64(seed))).filter(it => it.unmerged().size < 5)
  (model, is_new, build) =
    (each(boards[..4]), each(true, false), each("Before the merged fixes", "Today's build"))
  tab = open_with(model.board())
  var expected = frame_times(tab)
  tab.click(if is_new { "Add scene" } else { css(".scene:last-child .name") })
  tab.type("Name", "Profiled")
  for side in ["logic", "drawing"] {
    tab.type(css(".side[data-side={side}] label:first-of-type input"), "{Random.below(2000)}")
  }

  if tab.is_visible(role(:radio, build)) { tab.click(role(:radio, build)) }
  promised = tab.texts(css(".verdict strong"))[0].replace("A frame takes ", "")
  tab.click("Save scene")

  if not is_new { _ = expected.pop() }
  expected.push(promised.cut_text(" (").0)
  expect frame_times(tab) == expected
}

test "with no fix merged, the form doesn't ask for a build" {
  tab = open_small_board()
  tab.click(each("Add scene", "Edit scene Cave"))
  expect tab.is_visible("Save scene") and tab.count(role(:radio)) == 0
}

test "a scene from today's build starts a baseline, in the same step for Undo" {
  tab = open_with(merged_board())
  begin_docks(tab)
  tab.click("Today's build")
  expect tab.texts(css(".verdict strong")) == ["A frame takes 30.00 ms (33 fps)."]
  expect tab.has_text(css(".verdict"), "1 merged card will be archived")
  tab.click("Save scene")
  expect frame_times(tab) == ["12.00 ms", "30.00 ms"] and cards_in(tab, "merged") == []
  tab.click("Scene times")
  expect tab.value("Shadows in Cave") == "10.00"

  tab.click("Undo last change")
  expect frame_times(tab) == ["12.00 ms"] and tab.value("Shadows in Cave") == "20.00"
  tab.click("Board")
  expect cards_in(tab, "merged") == ["Half shadows"]
}

test "a scene from before the merged fixes has them taken off, in its form too" {
  tab = open_with(merged_board())
  begin_docks(tab)
  tab.click("Before the merged fixes")
  expect tab.texts(css(".verdict strong")) == ["A frame takes 15.00 ms (66 fps)."]
  expect not tab.has_text(css(".verdict"), "archived")
  tab.click("Save scene")
  expect frame_times(tab) == ["12.00 ms", "15.00 ms"]
    and cards_in(tab, "merged") == ["Half shadows"]
}

test "choosing a build fills in the fields that haven't been typed in" {
  tab = open_with(merged_board())
  tab.click("Edit scene Cave")
  expect tab.is_checked("Before the merged fixes") and tab.value("Shadows") == "20.00"
  expect tab.texts(css(".verdict strong")) == ["A frame takes 12.00 ms (83 fps)."]
  tab.type("Water", "5")
  tab.click("Today's build")
  expect (tab.value("Shadows"), tab.value("Water")) == ("10.00", "5")
  tab.click("Before the merged fixes")
  expect (tab.value("Shadows"), tab.value("Water")) == ("20.00", "5")
  tab.click("Today's build")
  expect tab.texts(css(".verdict strong")) == ["A frame takes 15.00 ms (66 fps)."]

  if each("cancel", "save") == "cancel" {
    tab.click("Cancel")
    expect frame_times(tab) == ["12.00 ms"] and cards_in(tab, "merged") == ["Half shadows"]
  } else {
    tab.click("Save scene")
    expect frame_times(tab) == ["15.00 ms"] and cards_in(tab, "merged") == []
  }
}

test "choosing a build leaves alone a field that was cleared, or typed in with its old time" {
  tab = open_with(merged_board())
  tab.click("Edit scene Cave")
  text = each("", "20.00")
  tab.type("Shadows", text)
  tab.click("Today's build")
  expect tab.value("Shadows") == text
}

test "a save from today's build that's refused starts no baseline" {
  tab = open_with(merged_board())
  tab.click("Edit scene Cave")
  tab.click("Today's build")
  match each("name", "time", "other tab") {
    "name" => tab.type("Name", "")
    "time" => tab.type("AI", "fast")
    else => {
      other = open_tab("/")
      other.click("Edit scene Cave")
      other.type("Name", "Grotto")
      other.click("Save scene")
    }
  }

  tab.click("Save scene")
  expect tab.count(role(:alert)) == 1 and saved_board(tab).fixes == merged_board().fixes
}

test "a save from today's build names the scene that's too slow for a baseline, and changes nothing" {
  var board = board_with([merged_cull()])
  board.set_time(trade_field, trade_ai, 9999)
  tab = open_with(board)
  tab.click(each("Edit scene Town", "Edit scene Field"))
  tab.click("Today's build")
  tab.click("Save scene")
  for said in [role(:alert), css(".verdict strong")] {
    expect tab.has_text(said, "would enter more than 9999.99 ms for a cost in Field.")
  }

  expect saved_board(tab) == board
}

test "nothing is added to a time from today's build, so it can't be too slow for the baseline" {
  var board = board_with([merged_cull()])
  board.set_time(trade_field, trade_ai, 9999)
  tab = open_with(board)
  tab.click("Edit scene Field")
  tab.click("Today's build")
  expect tab.value("AI") == "10001.00"
  tab.type("AI", "9999.99")
  tab.click("Save scene")
  expect frame_times(tab) == ["18.00 ms", "9999.99 ms", "16.50 ms"]
}

fn add_older_scene(tab: BrowserTab, name: Str, shadows: Str) {
  begin_scene(tab, name, "10", shadows)
  tab.click("Before the merged fixes")
  tab.click("Save scene")
}

test "a new scene gets the measurement for other scenes" {
  tab = open_with(board_with([measured_cache()]))
  add_older_scene(tab, "Docks", "30")
  expect frame_times(tab) == ["15.00 ms", "21.00 ms", "20.90 ms", "28.50 ms"]
}

test "a deleted scene's measurement comes back with Undo, but not with a new scene of its name" {
  tab = open_with(board_with([measured_cache()]))
  for step in ["Edit scene Town", "Delete scene", "Undo last change"] { tab.click(step) }
  expect frame_times(tab) == ["15.00 ms", "21.00 ms", "20.90 ms"]

  for step in ["Edit scene Town", "Delete scene"] { tab.click(step) }
  add_older_scene(tab, "Town", "24")
  expect frame_times(tab) == ["21.00 ms", "20.90 ms", "22.80 ms"]
}

test "a new scene doesn't get the estimate of a fix that was merged scene by scene" {
  tab = open_with(board_with([timed_cache(:merged)]))
  begin_docks(tab)
  tab.click("Before the merged fixes")
  expect tab.has_text(css(".left-out"), "leave out all of “Cache”")
  expect tab.texts(css(".verdict strong")) == ["A frame takes 30.00 ms (33 fps)."]
  tab.click("Save scene")
  if each("undo", "time it") == "undo" {
    tab.click("Undo last change")
    expect saved_board(tab).is_like(board_with([timed_cache(:merged)]))
    return
  }

  tab.reload()
  expect frame_times(tab) == ["18.00 ms", "19.00 ms", "17.60 ms", "30.00 ms"]
  expect cards_in(tab, "merged") == ["Cache"]
    and tab.texts(on_card("Cache", ".scope")) == ["in 3 scenes"]

  for step in ["Edit Cache", "Applies to every scene", "Save fix"] { tab.click(step) }
  expect tab.has_text(role(:alert), "Shadows in Docks: ")
  tab.type("Shadows in Docks, before", "30")
  tab.type("Shadows in Docks, after", "21")
  tab.click("Save fix")
  expect frame_times(tab) == ["18.00 ms", "19.00 ms", "17.60 ms", "21.00 ms"]
}

test "a new scene from today's build archives a fix that was merged scene by scene, unaltered" {
  tab = open_with(board_with([timed_cache(:merged)]))
  begin_docks(tab)
  tab.click("Today's build")
  expect tab.count(css(".left-out")) == 0
  tab.click("Save scene")
  expect frame_times(tab) == ["18.00 ms", "19.00 ms", "17.60 ms", "30.00 ms"]
  expect saved_board(tab).archive == [timed_cache(:merged)]
}

test "a scene's form warns of a fix only if saving would leave it out, or send it back" {
  (stage, opener, warnings) = each(
    (Stage.merged, "Add scene", (1, 0)),
    (Stage.measured, "Add scene", (0, 1)),
    (Stage.trying, "Add scene", (0, 0)),
    (Stage.merged, "Edit scene Town", (0, 0)),
    (Stage.measured, "Edit scene Town", (0, 0)),
  )

  tab = open_with(board_with([timed_cache(stage), measured_cache()]))
  tab.click(opener)
  expect (tab.count(css(".left-out")), tab.count(css(".going-back"))) == warnings
}

test "a new scene from today's build sends a fix that was Measured scene by scene back to Trying" {
  tab = open_with(board_with([timed_cache(:measured), measured_cache()]))
  begin_docks(tab)
  tab.click("Today's build")
  expect tab.has_text(css(".going-back"), "“Cache” will go back to Trying")
  tab.click("Save scene")
  expect saved_board(tab).fixes.values() == [timed_cache(:trying)]
}

test "a new scene sends a fix that was Measured scene by scene back to Trying, and it's in reach" {
  tab = open_with(board_with([timed_cache(:measured)]))
  begin_scene(tab, "Dock", "10", "21")
  said = tab.texts(css("dialog .warning")).join(" ")
  tab.click("Save scene")
  expect saved_board(tab).fixes.values() == [timed_cache(:trying)]
  expect said.contains("“Cache” will go back to Trying")

  tab.click(role(:tab, "Route"))
  expect tab.is_visible("1 fix and 1 day to have 4 of 4 scenes on target")
  tab.click("Try this route")
  expect side_times(tab, :drawing)[3] == "18.90"

  for step in ["Board", "Measure Cache", "Save fix"] { tab.click(step) }
  expect tab.has_text(role(:alert), "Shadows in Dock: There's no measurement.")
  match each("undo", "own row", "other scenes") {
    "undo" => {
      for step in ["Cancel", "Undo last change"] { tab.click(step) }
      expect saved_board(tab).is_like(board_with([timed_cache(:measured)]))
    }
    way => {
      tab.type(if way == "own row" { "Shadows in Dock, before" } else { "Before, ms" }, "21")
      tab.type(if way == "own row" { "Shadows in Dock, after" } else { "After, ms" }, "19")
      tab.click("Save fix")
    }
  }

  expect cards_in(tab, "measured") == ["Cache"]
}

const all_applied = "The merged fixes are applied"

test "a scene's form says that its figures leave out a merged fix, and the time that it adds" {
  var cull = merged_cull()
  cull.cuts[trade_shadows] = timed_cache().cuts[trade_shadows]
  tab = open_with(board_with([cull]))
  left_out = "This scene's figures leave out all of “Cull”, including any time that it adds."
  begin_scene(tab, "Dock", "19", "10")
  tab.click("Before the merged fixes")
  expect not tab.has_text(css("dialog"), all_applied) and tab.has_text(css(".left-out"), left_out)
  tab.click("Save scene")
  expect frame_times(tab) == ["18.00 ms", "21.00 ms", "17.60 ms", "19.00 ms"]
  expect cards_in(tab, "merged") == ["Cull"]

  // It's no less so when Dock is opened again, or for the next scene that's added.
  for opener in ["Edit scene Dock", "Add scene", "Edit scene Town"] {
    tab.click(opener)
    tab.click("Before the merged fixes")
    expect tab.has_text(css("dialog"), all_applied) == (opener == "Edit scene Town")
    expect tab.has_text(css("dialog"), left_out) == (opener != "Edit scene Town")
    tab.click("Cancel")
  }
}

// It adds to AI, and was measured in each scene but not for Other scenes.
fn timed_think(stage: Stage) -> Fix {
  var fix = Fix { title: "Think", stage, cuts: example.guessed(trade_ai, 0) }
  fix.cuts[trade_ai].in_scenes =
    timings([(trade_town, 10, 12), (trade_field, 19, 20), (trade_cave, 10, 11)])
  fix
}

test "one warning names all the merged fixes that a new scene is left out of" {
  tab = open_with(board_with([timed_cache(:merged), timed_think(:merged)]))
  begin_scene(tab, "Dock", "19", "21")
  tab.click("Before the merged fixes")
  expect tab.count(css("dialog .warning")) == 1
  expect tab.has_text(
    css(".left-out"),
    "leave out all of “Cache”, “Think”, including any time that they add.",
  )

  tab.click("Save scene")
  expect frame_times(tab) == ["18.00 ms", "20.00 ms", "17.60 ms", "21.00 ms"]
}

test "one warning names all the fixes that a new scene sends back, and one Undo returns them" {
  tab = open_with(board_with([timed_cache(:measured), timed_think(:measured)]))
  begin_scene(tab, "Dock", "19", "21")
  expect tab.count(css("dialog .warning")) == 1
  expect tab.has_text(css(".going-back"), "“Cache”, “Think” will go back to Trying")
  tab.click("Save scene")
  expect cards_in(tab, "trying") == ["Cache", "Think"] and cards_in(tab, "measured") == []
  tab.click("Undo last change")
  expect cards_in(tab, "measured") == ["Cache", "Think"] and frame_times(tab).size == 3
}

test "on any board, a new scene's form names just the fixes for every scene that its save alters" {
  set_time_limit(120s)
  stage = each(Stage.measured, Stage.merged)
  boards = List.filled_by(60, seed => plain.generate_mixed(u64(seed)).board()).filter(board => {
    board.merged().size > 0
      and board.fixes.any((_, fix) => fix.stage == stage and new_scene_effect(fix) != :unchanged)
  })

  board = each(boards[..3])
  tab = open_with(board)
  tab.click("Add scene")
  tab.type("Name", "Dock")
  tab.click("Before the merged fixes")
  (going_back, left_out, said) =
    (tab.texts(css(".going-back")), tab.texts(css(".left-out")), tab.texts(css("dialog"))[0])
  tab.click("Save scene")

  for id, was in board.fixes.filter((_, fix) => fix.only_in is none) {
    now = saved_board(tab).fixes[id]
    expect going_back.any(it => it.contains(was.title)) == (now.stage != was.stage)
    expect left_out.any(it => it.contains(was.title)) == (now.only_in is not none)
    expect now.only_in is none or not said.contains(all_applied)
  }
}
