import json
import test_tabs { css, role }
import ../pages {
  cards_in, frame_times, on_card, open_small_board, open_with, side_times, worth_on,
}
import ../rules/board { Board }
import ../rules/example
import ../rules/fix { Cut }
import ../rules/sample
import ../rules/trade_offs { board_with, cull, sleep_fix }

with test_tabs

test "a new fix shows its worth as it's typed, and joins the ranking" {
  tab = open_small_board()
  tab.click("New fix")
  tab.type("Title", "No shadows")
  tab.type("Cost", "Shadows")
  tab.type("Estimate, % less", "100")
  expect tab.texts(css(".preview .worth")) == ["+1 scene Cave"]
  expect tab.texts(css(".preview li"))
    == ["Cave 24.00 → 14.00 ms", "Docks 26.00 → 24.00 ms", "Menu 4.00 → 1.00 ms"]

  tab.click("Another cost")
  tab.type(css(".cut-row:nth-of-type(2) .estimate input"), "25")
  tab.click("Applies to every scene")
  tab.click(role(:checkbox, "Docks"))
  tab.click(role(:checkbox, "Field"))
  tab.click("Save fix")
  expect cards_in(tab, "idea")[0] == "No shadows"
  expect worth_on(tab, "No shadows") == "+2 scenes Docks, Field"
  expect tab.texts(on_card("No shadows", ".scope")) == ["in 2 scenes"]
}

test "a card reaches Measured only with a measurement, which replaces its estimate" {
  tab = open_small_board()
  tab.click("Measure Lazy AI")
  expect tab.is_focused("Before, ms")
  tab.click("Save fix")
  expect tab.has_text(role(:alert), "Enter each cost's time before and after")
  tab.click("Cancel")
  expect cards_in(tab, "trying") == ["Lazy AI"]

  tab.click("Measure Lazy AI")
  tab.type("Before, ms", "20")
  tab.type("After, ms", "18")
  tab.click("Save fix")
  expect tab.texts(on_card("Lazy AI", ".cut")) == ["AI −10% 25%"]

  // The estimate alone would leave 20 ms in the field, and both together 18.
  tab.click("Merge Lazy AI")
  expect frame_times(tab)[2] == "23.00 ms"
}

test "a merged fix is previewed against the game without it" {
  tab = open_small_board()
  tab.click("Merge Small shadows")
  tab.click("Edit Small shadows")
  expect tab.texts(css(".preview li"))[0] == "Cave 24.00 → 14.00 ms"
  tab.type("After, ms", "15")
  tab.click("Save fix")
  expect frame_times(tab)[0] == "19.00 ms"
}

test "opening a fix's form and saving it changes nothing" {
  var board = sample.sample_board()
  var cuts = example.measured(example.shadows, 0, 9999.99, 0.01)
  cuts[example.ai] = Cut { estimate: :takes_off(100) }
  cuts[example.water] = Cut { estimate: :adds(9999.99) }
  only_in = board.scenes.keys()[..3].reversed()
  board.add_fix(Fix { title: "Half measured", stage: :trying, cuts, only_in, days: 0.1 })

  tab = open_with(board)
  for _, fix in board.fixes {
    tab.click("Edit {fix.title}")
    tab.click("Save fix")
    expect not tab.is_visible("Save fix")
  }

  tab.click("Export this board")
  expect json.decode<Board>(tab.downloads()[0].body) == board
}

test "a fix's stage, days, visual loss, note and scenes are saved as they were left" {
  tab = open_small_board()
  tab.click("Edit Lazy AI")
  tab.type("Stage", "Idea")
  tab.type("Days of work", "7.5")
  tab.type("Visual quality", "Obvious visual loss")
  tab.type("Note", "Guards stand still")
  tab.click("Applies to every scene")
  for scene in ["Field", "Docks", "Field"] { tab.click(role(:checkbox, scene)) }
  tab.click("Save fix")

  expect cards_in(tab, "idea").has("Lazy AI")
  expect tab.texts(on_card("Lazy AI", ":is(.scope, .days, .loss)"))
    == ["in 1 scene", "7.5 days", "Obvious visual loss. Guards stand still"]
  expect worth_on(tab, "Lazy AI") == "No credit The other side sets the frame time"
}

test "a form with a mistake in it stays open and says why" {
  tab = open_small_board()
  tab.click("New fix")
  tab.click("Save fix")
  expect tab.texts(role(:alert)) == ["Give the fix a title."]
  tab.type("Title", "Magic")
  tab.type("Estimate, % less", "120")
  tab.click("Save fix")
  expect tab.is_visible("Save fix") and cards_in(tab, "idea").size == 2
}

test "Escape asks before it throws away what was typed" {
  tab = open_small_board()
  tab.click("Edit Lazy AI")
  tab.type("Title", "Lazier AI")
  tab.press("escape")
  tab.click("Keep editing")
  expect tab.value("Title") == "Lazier AI"
  tab.press("escape")
  tab.click("Discard")
  expect cards_in(tab, "trying") == ["Lazy AI"] and not tab.is_visible("Save fix")
}

test "removing a cost's row leaves the other's figures with it" {
  tab = open_small_board()
  tab.click("Edit Flat water")
  tab.click("Another cost")
  tab.type(css(".cut-row:nth-of-type(2) .estimate input"), "7")
  tab.click(css(".cut-row:nth-of-type(1) > button"))
  tab.click("Save fix")
  expect tab.texts(on_card("Flat water", ".cut")) == ["AI −7% est."]
}

test "an estimate can add time, which a saving on the same cost doesn't shrink" {
  tab = open_with(board_with([sleep_fix()]))
  tab.click("New fix")
  tab.type("Title", "Cull")
  tab.type("Estimate, % less", "80")
  tab.type("Effect", "Adds")
  tab.click("Save fix")
  expect tab.texts(role(:alert)) == ["Estimate how much each cost will change."]
  tab.type("Estimate, ms more", "2")
  tab.click("Save fix")
  expect tab.texts(on_card("Cull", ".cut")) == ["AI +2.00 ms est."]

  for title in ["Cull", "Sleep"] { tab.click("What if {title}") }
  expect side_times(tab, :logic) == ["7.00", "11.50", "7.00"]
}

test "either kind of measurement replaces either kind of estimate" {
  (shadows, ai, chips, times) = each(
    ("18", "12", "Shadows −25% 25%, AI +2.00 ms +2.00 ms", "18.00 ms, 21.00 ms, 16.50 ms"),
    ("25", "5", "Shadows +1.00 ms 25%, AI −50% +2.00 ms", "25.00 ms, 13.00 ms, 23.00 ms"),
  )

  tab = open_with(board_with([cull()]))
  tab.click("Edit Cull")
  for (row, before, after) in [(1, "24", shadows), (2, "10", ai)] {
    tab.type(css(".cut-row:nth-of-type({row}) .before input"), before)
    tab.type(css(".cut-row:nth-of-type({row}) .after input"), after)
  }

  tab.type("Stage", "Merged")
  tab.click("Save fix")
  expect tab.texts(on_card("Cull", ".cut")).join(", ") == chips
  expect frame_times(tab).join(", ") == times
}

test "the preview names the scenes that are lost, and lists those that get slower" {
  tab = open_with(board_with([cull()]))
  tab.click("Edit Cull")
  expect tab.texts(css(".preview .worth")) == ["+2 scenes Town, Cave −1 scene Loses Field"]
  expect tab.texts(css(".preview li"))
    == ["Town 24.00 → 18.00 ms", "Field 19.00 → 21.00 ms", "Cave 22.00 → 16.50 ms"]
  expect tab.texts(css(".preview li .bad")) == ["19.00 → 21.00 ms"]
}
