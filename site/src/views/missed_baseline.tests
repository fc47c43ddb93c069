// A scene's form that's open while another tab starts a new baseline.
import test_tabs { BrowserTab, css, open_tab, role }
import ../pages { frame_times, open_with }
import ../rules/example { measured }
import ../rules/fix { Fix }
import ../rules/trade_offs { board_with, shadows }

with test_tabs

fn half() -> Fix {
  Fix { title: "Half", stage: :merged, cuts: measured(shadows, 50, 24, 12) }
}

fn begin_dock(tab: BrowserTab) {
  tab.click("Add scene")
  for (label, text) in [("Name", "Dock"), ("AI", "10"), ("Shadows", "30")] { tab.type(label, text) }
}

fn start_baseline(tab: BrowserTab) {
  for step in ["Scene times", "Start a new baseline", "Board"] { tab.click(step) }
}

const reason = "Another tab has started a new baseline, so these times must now include"

test "the first save is refused with the reason, and the form keeps its typing" {
  tab = open_with(board_with([half()]))
  begin_dock(tab)
  tab.click("Before the merged fixes")
  expect tab.texts(css(".verdict strong")) == ["A frame takes 15.00 ms (66 fps)."]
  start_baseline(open_tab("/"))
  tab.click("Save scene")
  expect frame_times(tab).size == 3 and tab.has_text(role(:alert), reason)
  expect ["Name", "AI", "Shadows"].map(field => tab.value(field)) == ["Dock", "10", "30"]

  tab.type("Shadows", "15")
  expect tab.has_text(css("dialog"), "{reason} “Half”.")
  expect not tab.has_text(css("dialog"), "without the board's fixes")
  tab.click("Save scene")
  expect frame_times(tab) == ["12.00 ms", "19.00 ms", "11.00 ms", "15.00 ms"]
}

test "times from today's build are saved at once" {
  tab = open_with(board_with([half()]))
  begin_dock(tab)
  tab.click("Today's build")
  start_baseline(open_tab("/"))
  expect not tab.has_text(css("dialog"), reason)
  tab.click("Save scene")
  expect frame_times(tab) == ["12.00 ms", "19.00 ms", "11.00 ms", "30.00 ms"]
}
