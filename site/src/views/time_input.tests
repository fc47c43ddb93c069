// Every place where a time can be typed or pasted.
import test_tabs { role }
import ../pages { frame_times, open_with }
import ../rules/example { merged_board }

with test_tabs

test "a profiler's 12.345 that's typed over a cell becomes 12.35" {
  tab = open_with(merged_board())
  tab.click("Scene times")
  tab.type("AI in Cave", "12.345")
  tab.press("enter")
  expect frame_times(tab) == ["12.35 ms"] and tab.value("AI in Cave") == "12.35"
}

test "a measurement is rounded, and then has to take some time before the fix" {
  tab = open_with(merged_board())
  tab.click("Edit Half shadows")
  tab.type("Before, ms", "0.004")
  tab.type("After, ms", "0")
  tab.click("Save fix")
  expect tab.texts(role(:alert)) == ["A cost has to take some time before the fix."]

  tab.type("Before, ms", "6.504")
  tab.type("After, ms", "4.396")
  tab.click("Save fix")
  tab.click("Edit Half shadows")
  expect tab.value("Before, ms") == "6.50" and tab.value("After, ms") == "4.40"
}
