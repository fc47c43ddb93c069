import test_tabs { BrowserTab, css, role }
import ../pages { frame_times, open_small_board, open_with, worth_on }
import ../rules/example { merged_board }
import ../rules/plain

with test_tabs

test "a new scene takes its slower side's time, and adds to the fixes' worth" {
  tab = open_small_board()
  tab.click("Add scene")
  tab.type("AI", "12.5")
  tab.type("Physics", "9")
  tab.type("Water", "3.25")
  expect tab.texts(css(".side h3")) == ["Logic 21.50 ms", "Drawing 3.25 ms"]
  expect tab.texts(css(".verdict strong")) == ["A frame takes 21.50 ms (46 fps)."]

  tab.click("Save scene")
  expect tab.texts(role(:alert)) == ["Give the scene a name."]
  tab.type("Name", "Bridge")
  tab.click("Save scene")
  expect frame_times(tab)[4] == "21.50 ms"
  expect worth_on(tab, "Sleepy physics") == "+1 scene Bridge"
}

test "opening and saving a scene doesn't take a merged fix off twice" {
  tab = open_small_board()
  tab.click("Merge Small shadows")
  tab.click("Edit scene Cave")
  expect tab.value("Shadows") == "20.00"
  tab.type("Water", "6")
  tab.click("Save scene")
  expect frame_times(tab)[0] == "16.00 ms"
}

test "a negative time isn't saved" {
  tab = open_small_board()
  tab.click("Edit scene Cave")
  tab.type("Shadows", "-4")
  tab.click("Save scene")
  tab.click("Cancel")
  expect frame_times(tab)[0] == "24.00 ms"
}

test "a deleted scene stops counting, and can be brought back" {
  tab = open_small_board()
  tab.click("Edit scene Cave")
  tab.click("Delete scene")
  expect worth_on(tab, "Small shadows") == "2.00 ms nearer No scene reaches the target"
  tab.click("Undo")
  expect worth_on(tab, "Small shadows") == "+1 scene Cave"
}

fn begin_docks(tab: BrowserTab) {
  tab.click("Add scene")
  tab.type("Name", "Docks")
  tab.type("AI", "10")
  tab.type("Shadows", "30")
}

test "while a fix is merged, a new scene isn't saved until its build is chosen" {
  tab = open_with(merged_board())
  begin_docks(tab)
  tab.click("Save scene")
  expect frame_times(tab) == ["12.00 ms"]
  expect tab.texts(role(:alert)) == ["Choose which build these times are from."]
  expect tab.texts(css(".verdict strong")) == ["Choose which build these times are from."]
}

test "on any board, a scene shows the frame that its form gave, and the others keep theirs" {
  set_time_limit(120s)
  boards =
    List.filled_by(20, seed => plain.generate(u64(seed))).filter(it => it.unmerged().size < 5)
  (model, is_new, build) =
    (each(boards[..4]), each(true, false), each("Before the merged fixes", "Today's build"))
  tab = open_with(model.board())
  var expected = frame_times(tab)
  tab.click(if is_new { "Add scene" } else { css(".scene:last-child .name") })
  tab.type("Name", "Profiled")
  for side in ["logic", "drawing"] {
    tab.type(css(".side[data-side={side}] label:first-of-type input"), "{Random.below(2000)}")
  }

  if tab.is_visible(role(:radio, build)) { tab.click(role(:radio, build)) }
  promised = tab.texts(css(".verdict strong"))[0].replace("A frame takes ", "")
  tab.click("Save scene")

  if not is_new { _ = expected.pop() }
  expected.push(promised.cut_text(" (").0)
  expect frame_times(tab) == expected
}
