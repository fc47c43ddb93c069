import test_tabs { BrowserTab, css, open_tab, role }
import ../pages {
  cards_in, frame_times, import_board, on_card, open_rows, open_with, saved_board, side_times,
  worth_on,
}
import ../rules/example
import ../rules/fix { Fix, Measurement }
import ../rules/trade_offs {
  board_with, cache, cull, measured_cache, timed_cache, timings, trade_ai, trade_cave, trade_field,
  trade_shadows, trade_town,
}

with test_tabs

fn measure(tab: BrowserTab, scene: Str, before: Str, after: Str) {
  open_rows(tab)
  tab.type("Shadows in {scene}, before", before)
  tab.type("Shadows in {scene}, after", after)
  tab.click("Save fix")
}

fn chips(tab: BrowserTab) -> List<Text> { tab.texts(css(".fix .cut")) }

test "a scene uses its own measurement, or else that of other scenes, or else the estimate" {
  tab = open_with(board_with([cache()]))
  tab.click("What if Cache")
  measure(tab, "Town", "24", "15")
  expect side_times(tab, :drawing) == ["15.00", "10.80", "19.80"]
  expect tab.texts(on_card("Cache", ".cuts > *"))
    == ["Shadows −10% est.", "Own measurement in 1 scene"]

  for step in ["Start Cache", "Measure Cache", "Save fix"] { tab.click(step) }
  expect tab.has_text(role(:alert), "for Other scenes") and cards_in(tab, "measured") == []
  tab.type("Before, ms", "20")
  tab.type("After, ms", "19")
  tab.click("Save fix")
  expect side_times(tab, :drawing) == ["15.00", "11.40", "20.90"]

  measure(tab, "Field", "12", "21")
  expect worth_on(tab, "Cache") == "+1 scene Town −1 scene Loses Field"
  expect tab.texts(on_card("Cache", ".cuts > *"))
    == ["Shadows −5% 10%", "Shadows +9.00 ms in Field", "Own measurement in 2 scenes"]

  tab.click("Merge Cache")
  expect saved_board(tab) == board_with([measured_cache()])
  tab.reload()
  tab.click("Export this board")
  other = open_tab("/", browser: "colleague")
  import_board(other, tab.downloads()[0].body)
  for it in [tab, other] {
    expect frame_times(it) == ["15.00 ms", "21.00 ms", "20.90 ms"]
  }
}

test "a scene's measurement can start from 0, and is undone like any other change" {
  tab = open_with(board_with([cache()]))
  tab.click("What if Cache")
  measure(tab, "Field", "0", "1.5")
  expect side_times(tab, :drawing)[1] == "13.50"
  measure(tab, "Field", "0", "0")
  expect side_times(tab, :drawing)[1] == "12.00"
  measure(tab, "Field", "", "")
  expect side_times(tab, :drawing)[1] == "10.80" and tab.count(on_card("Cache", ".own")) == 0
  tab.click("Undo last change")
  expect side_times(tab, :drawing)[1] == "12.00"
}

test "a card gives the most that a fix adds in its scenes" {
  tab = open_with(board_with([measured_cache()]))
  measure(tab, "Cave", "22", "23")
  expect tab.texts(on_card("Cache", ".cut"))[1] == "Shadows up to +9.00 ms in 2 scenes"
}

test "Scene by scene is folded until it's wanted, and looking at it changes nothing" {
  tab = open_with(board_with([measured_cache()]))
  tab.click("Edit Cache")
  expect tab.count(css("dialog .own")) == 0 and tab.is_visible("Other scenes")
  expect tab.texts(css(".fold")) == ["Scene by scene (2 measured)"]
  tab.click("Shadows scene by scene")
  expect tab.texts(css("dialog .own span")) == ["Town", "Field", "Cave"]
  for text in ["3", ""] { tab.type("Shadows in Cave, before", text) }
  tab.press("escape")
  expect not tab.is_visible("Save fix")
}

test "a row that's half filled or isn't a time stops the save, and the form unfolds and names it" {
  (text, problem) = each(
    ("12", "A measurement needs both times, before and after."),
    ("fast", "A time has to be a number from 0 to 9999.99."),
  )
  tab = open_with(board_with([cache()]))
  open_rows(tab)
  tab.type("Shadows in Field, before", text)
  tab.click("Shadows scene by scene")
  tab.click("Save fix")
  expect tab.texts(role(:alert)) == ["Shadows in Field: {problem}"]
  expect tab.value("Shadows in Field, before") == text and saved_board(tab) == board_with([cache()])
}

test "a half-filled Other scenes stops the save and is named, even if every scene is timed" {
  tab = open_with(board_with([timed_cache()]))
  tab.click("Edit Cache")
  tab.type("Stage", each("Trying", "Measured"))
  tab.type("Before, ms", "20")
  tab.click("Save fix")
  expect tab.texts(role(:alert))
    == ["Shadows in Other scenes: A measurement needs both times, before and after."]
  expect tab.count(css("dialog .own")) == 0 and saved_board(tab) == board_with([timed_cache()])
}

test "a scene's measurement goes when the fix is saved without it, and not before" {
  tab = open_with(board_with([measured_cache()]))
  open_rows(tab)
  tab.click("Applies to every scene")
  tab.click(role(:checkbox, "Town"))
  expect tab.texts(css("dialog .own span")) == ["Town"]
  expect tab.value("Shadows in Town, after") == "15.00"
  tab.click("Save fix")

  tab.click("Edit Cache")
  tab.click("Applies to every scene")
  tab.click("Save fix")
  expect side_times(tab, :drawing) == ["15.00", "11.40", "20.90"]
}

fn fields(tab: BrowserTab) -> List<Text> {
  ["Town", "Field", "Cave"].map(scene => {
    tab.value("Shadows in {scene}, before") + "/" + tab.value("Shadows in {scene}, after")
  })
}

test "Scene by scene takes a block from a spreadsheet, in which a blank row has no measurement" {
  tab = open_with(board_with([cache()]))
  tab.click("What if Cache")
  measure(tab, "Field", "1", "2")
  open_rows(tab)
  blank_row = each("\t", "")
  tab.paste("Shadows in Town, before", "24\t15\r\n{blank_row}\r\n22\t22.005\r\n")
  expect fields(tab) == ["24.00/15.00", "/", "22.00/22.01"]
  tab.click("Save fix")
  expect side_times(tab, :drawing) == ["15.00", "10.80", "22.01"]
}

test "in Scene by scene, a block's short row empties the field beyond it" {
  tab = open_with(board_with([timed_cache()]))
  open_rows(tab)
  tab.paste("Shadows in Town, before", "24\t15\n13")
  expect fields(tab) == ["24.00/15.00", "13.00/", "22.00/17.60"]
  tab.click("Save fix")
  expect tab.texts(role(:alert))
    == ["Shadows in Field: A measurement needs both times, before and after."]
  expect saved_board(tab) == board_with([timed_cache()])
}

test "a block that doesn't fit, or has something else in it, changes no field" {
  (cell, block, reason) = each(
    ("Town, before", "1\t2\n1\t2\n1\t2\n1\t2", "that block runs off the table."),
    ("Town, after", "1\t2", "that block runs off the table."),
    ("Town, before", "1\t2\n1\tfast", "“fast” isn't a time from 0 to 9999.99."),
  )

  tab = open_with(board_with([measured_cache()]))
  open_rows(tab)
  tab.paste("Shadows in {cell}", block)
  expect tab.is_visible("Nothing was pasted, since {reason}")
  expect fields(tab) == ["24.00/15.00", "12.00/21.00", "/"]
}

test "a column or one time lands where it's pasted, and adds to any typing there" {
  tab = open_with(board_with([measured_cache()]))
  open_rows(tab)
  tab.paste("Shadows in Field, after", "7\n8")
  tab.paste("Shadows in Town, before", "30")
  tab.type("Shadows in Cave, before", "1")
  tab.paste("Shadows in Cave, before", "2.5")
  expect fields(tab) == ["30.00/15.00", "12.00/7.00", "12.5/8.00"]
}

test "a block's rows are the scenes that the fix applies to, in the board's order" {
  tab = open_with(board_with([Fix { ..cache(), only_in: [trade_cave, trade_town] }]))
  tab.click("What if Cache")
  open_rows(tab)
  tab.paste("Shadows in Town, before", "24\t15\n22\t11")
  tab.click("Save fix")
  expect side_times(tab, :drawing) == ["15.00", "12.00", "11.00"]
}

test "a fix that's timed in each scene goes to Measured by its button, by dragging or in its form" {
  tab = open_with(board_with([timed_cache()]))
  match each("button", "drag", "form") {
    "button" => tab.click("Measure Cache")
    "drag" => tab.drag(on_card("Cache", ".cuts"), css("[data-stage=measured] .cards"))
    else => {
      tab.click("Edit Cache")
      tab.type("Stage", "Measured")
      tab.click("Save fix")
    }
  }

  expect saved_board(tab) == board_with([timed_cache(:measured)])
  expect cards_in(tab, "measured") == ["Cache"] and worth_on(tab, "Cache") == "+2 scenes Town, Cave"
  expect chips(tab) == ["Shadows −5% to −25% 10%"] and tab.texts(css(".cut s")) == ["10%"]
  tab.click("Undo last change")
  expect cards_in(tab, "trying") == ["Cache"]
}

test "a fix that's merged scene by scene keeps its times through a reload, an export and a baseline" {
  tab = open_with(board_with([timed_cache()]))
  for step in ["Measure Cache", "Merge Cache"] { tab.click(step) }
  tab.reload()
  tab.click("Export this board")
  other = open_tab("/", browser: "colleague")
  import_board(other, tab.downloads()[0].body)
  for it in [tab, other] {
    expect frame_times(it) == ["18.00 ms", "19.00 ms", "17.60 ms"]
    for step in ["Scene times", "Start a new baseline"] {
      it.click(step)
      expect side_times(it, :drawing) == ["18.00", "11.40", "17.60"]
    }
  }
}

test "the form of a fix that's timed in each scene asks for no more, and strikes out the estimate" {
  tab = open_with(board_with([timed_cache(:merged)]))
  tab.click("Edit Cache")
  expect tab.is_visible(role(:dialog, "Edit fix")) and tab.is_focused("Title")
  expect tab.count(css(".cut-row.replaced")) == 1
  tab.click("Save fix")
  expect not tab.is_visible("Save fix") and saved_board(tab) == board_with([timed_cache(:merged)])
}

test "if a scene lacks a measurement, the form names it, and Other scenes will do for it" {
  tab = open_with(board_with([timed_cache()]))
  measure(tab, "Cave", "", "")
  expect chips(tab) == ["Shadows −10% est."]
  for step in ["Measure Cache", "Save fix"] { tab.click(step) }
  expect tab.has_text(role(:alert), "Shadows in Cave: There's no measurement.")
    and cards_in(tab, "measured") == []
  expect tab.value("Shadows in Cave, before") == ""

  tab.type("Before, ms", "20")
  tab.type("After, ms", "19")
  for step in ["Save fix", "Merge Cache"] { tab.click(step) }
  expect frame_times(tab) == ["18.00 ms", "19.00 ms", "20.90 ms"]
}

test "a refusal in a fix's form stays in sight when many rows unfold above it" {
  var board = board_with([timed_cache()])
  for at in 0..20 { board.add_scene(example.scene("Room {at}", [10, 20])) }
  tab = open_with(board)
  tab.resize(390, 800)
  for step in ["Measure Cache", "Save fix"] { tab.click(step) }
  expect tab.has_text(role(:alert), "Shadows in Room 0: ")
  box = tab.bounding_box(role(:alert))
  expect box.y >= 0.0 and box.y + box.height <= 800.0
}

fn merge(fix: Fix) -> BrowserTab {
  tab = open_with(board_with([Fix { ..fix, stage: :trying }]))
  for verb in ["Measure", "Merge"] { tab.click("{verb} {fix.title}") }
  expect cards_in(tab, "merged") == [fix.title]
  tab
}

test "a fix needs no measurement for a scene that it doesn't apply to" {
  var fix = Fix { ..cache(), only_in: [trade_town, trade_cave] }
  fix.cuts[trade_shadows].in_scenes = timings([(trade_town, 24, 18), (trade_cave, 22, 17.60)])
  tab = merge(fix)
  expect frame_times(tab) == ["18.00 ms", "19.00 ms", "17.60 ms"]
  expect side_times(tab, :drawing)[1] == "12.00" and chips(tab) == ["Shadows −20% to −25% 10%"]
}

test "a scene that a fix made slower counts as measured, so the fix can be merged" {
  var fix = timed_cache()
  fix.cuts[trade_shadows].in_scenes[trade_field].after = 21
  tab = merge(fix)
  expect frame_times(tab) == ["18.00 ms", "21.00 ms", "17.60 ms"]
  expect chips(tab) == ["Shadows −20% to −25% 10%", "Shadows +9.00 ms in Field"]
}

test "one cost can be measured for Other scenes, and another scene by scene" {
  var fix = cull()
  fix.cuts[trade_shadows].other_scenes = Measurement { before: 24, after: 18 }
  fix.cuts[trade_ai].in_scenes =
    timings([(trade_town, 10, 12), (trade_field, 19, 19.50), (trade_cave, 10, 11)])
  tab = merge(fix)
  expect frame_times(tab) == ["18.00 ms", "19.50 ms", "16.50 ms"]
  expect chips(tab)
    == ["Shadows −25% 25%", "AI no faster +2.00 ms", "AI up to +2.00 ms in 3 scenes"]
}

test "a card gives one figure if the scenes' savings round alike, and leaves out an unchanged scene" {
  var fix = timed_cache()
  fix.cuts[trade_shadows].in_scenes =
    timings([(trade_town, 24, 18), (trade_field, 12, 12), (trade_cave, 22, 16.55)])
  tab = open_with(board_with([fix]))
  expect chips(tab) == ["Shadows −25% 10%"]
  tab.click(role(:tab, "Ranking"))
  expect tab.texts(css("td .cut")) == ["Shadows −25% 10%"]
}

test "a card's label is marked as a guess, or else says which measurement replaced the estimate" {
  tab = open_with(board_with([cache(), timed_cache(), measured_cache()]))
  expect tab.texts(css(".cut.guess")) == ["Shadows −10% est."]
  for (stage, how) in [("trying", "in each scene"), ("merged", "from 20.00 to 19.00 ms")] {
    expect tab.attribute(css("[data-stage={stage}] .cut[data-tip]"), "data-tip")
      == "Measured {how}, which replaces the estimate of 10%"
  }

  expect tab.count(css(".cut")) == 4 and tab.count(css(".cut[data-tip]")) == 2
}
