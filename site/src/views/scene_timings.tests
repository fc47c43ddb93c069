import test_tabs { BrowserTab, css, open_tab, role }
import ../pages { cards_in, frame_times, import_board, on_card, open_with, saved_board, worth_on }
import ../rules/fix { Fix }
import ../rules/trade_offs { board_with, cache, measured_cache }

with test_tabs

fn open_rows(tab: BrowserTab) {
  tab.click("Edit Cache")
  tab.click("Shadows scene by scene")
}

fn measure(tab: BrowserTab, scene: Str, before: Str, after: Str) {
  open_rows(tab)
  tab.type("Shadows in {scene}, before", before)
  tab.type("Shadows in {scene}, after", after)
  tab.click("Save fix")
}

fn drawing_times(tab: BrowserTab) -> List<Text> { tab.texts(css(".lane[data-side=drawing] .time")) }

test "a scene uses its own measurement, or else that of other scenes, or else the estimate" {
  tab = open_with(board_with([cache()]))
  tab.click("What if Cache")
  measure(tab, "Town", "24", "15")
  expect drawing_times(tab) == ["15.00", "10.80", "19.80"]
  expect tab.texts(on_card("Cache", ".cuts > *"))
    == ["Shadows −10% est.", "Own measurement in 1 scene"]

  for step in ["Start Cache", "Measure Cache", "Save fix"] { tab.click(step) }
  expect tab.has_text(role(:alert), "for Other scenes") and cards_in(tab, "measured") == []
  tab.type("Before, ms", "20")
  tab.type("After, ms", "19")
  tab.click("Save fix")
  expect drawing_times(tab) == ["15.00", "11.40", "20.90"]

  measure(tab, "Field", "12", "21")
  expect worth_on(tab, "Cache") == "+1 scene Town −1 scene Loses Field"
  expect tab.texts(on_card("Cache", ".cuts > *"))
    == ["Shadows −5% 10%", "Shadows +9.00 ms in Field", "Own measurement in 2 scenes"]

  tab.click("Merge Cache")
  expect saved_board(tab) == board_with([measured_cache()])
  tab.reload()
  tab.click("Export this board")
  other = open_tab("/", browser: "colleague")
  import_board(other, tab.downloads()[0].body)
  for it in [tab, other] {
    expect frame_times(it) == ["15.00 ms", "21.00 ms", "20.90 ms"]
  }
}

test "a scene's measurement can start from 0, and is undone like any other change" {
  tab = open_with(board_with([cache()]))
  tab.click("What if Cache")
  measure(tab, "Field", "0", "1.5")
  expect drawing_times(tab)[1] == "13.50"
  measure(tab, "Field", "0", "0")
  expect drawing_times(tab)[1] == "12.00"
  measure(tab, "Field", "", "")
  expect drawing_times(tab)[1] == "10.80" and tab.count(on_card("Cache", ".own")) == 0
  tab.click("Undo last change")
  expect drawing_times(tab)[1] == "12.00"
}

test "a card gives the most that a fix adds in its scenes" {
  tab = open_with(board_with([measured_cache()]))
  measure(tab, "Cave", "22", "23")
  expect tab.texts(on_card("Cache", ".cut"))[1] == "Shadows up to +9.00 ms in 2 scenes"
}

test "the rows are folded until they're wanted, and looking at them changes nothing" {
  tab = open_with(board_with([measured_cache()]))
  tab.click("Edit Cache")
  expect tab.count(css("dialog .own")) == 0 and tab.is_visible("Other scenes")
  expect tab.texts(css(".fold")) == ["Scene by scene (2 measured)"]
  tab.click("Shadows scene by scene")
  expect tab.texts(css("dialog .own span")) == ["Town", "Field", "Cave"]
  for text in ["3", ""] { tab.type("Shadows in Cave, before", text) }
  tab.press("escape")
  expect not tab.is_visible("Save fix")
}

test "a row that's half filled or isn't a time stops the save, and the form unfolds and names it" {
  (text, problem) = each(
    ("12", "A measurement needs both times, before and after."),
    ("fast", "A time has to be a number from 0 to 9999.99."),
  )
  tab = open_with(board_with([cache()]))
  open_rows(tab)
  tab.type("Shadows in Field, before", text)
  tab.click("Shadows scene by scene")
  tab.click("Save fix")
  expect tab.texts(role(:alert)) == ["Shadows in Field: {problem}"]
  expect tab.value("Shadows in Field, before") == text and saved_board(tab) == board_with([cache()])
}

test "a scene's measurement goes when the fix is saved without it, and not before" {
  tab = open_with(board_with([measured_cache()]))
  open_rows(tab)
  tab.click("Applies to every scene")
  tab.click(role(:checkbox, "Town"))
  expect tab.texts(css("dialog .own span")) == ["Town"]
  expect tab.value("Shadows in Town, after") == "15.00"
  tab.click("Save fix")

  tab.click("Edit Cache")
  tab.click("Applies to every scene")
  tab.click("Save fix")
  expect drawing_times(tab) == ["15.00", "11.40", "20.90"]
}

test "a form is saved without the measurement of a scene that another tab has deleted" {
  tab = open_with(board_with([measured_cache()]))
  open_rows(tab)
  tab.type("Shadows in Town, after", each("14", ""))
  tab.type("Shadows in Field, after", "20")
  other = open_tab("/")
  for step in ["Edit scene Town", "Delete scene"] { other.click(step) }
  tab.click("Save fix")
  expect frame_times(other) == ["20.00 ms", "20.90 ms"]
}
