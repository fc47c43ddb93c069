// Follows the example in README.md, step by step. If one changes, change the other.
import test_tabs { css, open_tab, role }
import ./pages { begin_scene, frame_times, on_card, worth_on }

test "README.md's example runs as it's shown" with test_tabs {
  tab = open_tab("/")
  tab.click("Start your own")
  tab.type("Target frame rate", "50")
  tab.press("enter")
  expect tab.texts(css(".legend .target")) == ["20.00 ms"]

  for (name, ai, shadows) in [("Town", "10", "24"), ("Field", "19", "12"), ("Cave", "22", "23")] {
    begin_scene(tab, name, ai, shadows)
    tab.click("Save scene")
  }

  expect frame_times(tab) == ["24.00 ms", "19.00 ms", "23.00 ms"]
  expect tab.texts(css(".score")) == ["1 of 3 scenes on target"]

  for (title, cost, percent) in [("Cache", "Shadows", "25"), ("Sleep", "AI", "20")] {
    tab.click("New fix")
    tab.type("Title", title)
    tab.type("Cost", cost)
    tab.type("Estimate, % less", percent)
    tab.click("Save fix")
  }

  tab.click(role(:tab, "Ranking"))
  expect tab.texts(css(".named button")) == ["Cache", "Sleep"]
  expect tab.texts(css("tbody td:nth-child(3)")) == ["+1 Town", "0"]
  expect tab.texts(css("tbody td:nth-child(4)")) == ["5.00 ms", "0.00 ms"]

  for step in ["Board", "Start Cache", "Measure Cache"] { tab.click(step) }
  tab.type("Before, ms", "24")
  tab.type("After, ms", "19.20")
  tab.click("Save fix")
  expect tab.texts(on_card("Cache", ".cut")) == ["Shadows −20% 25%"]

  tab.click("Merge Cache")
  expect frame_times(tab) == ["19.20 ms", "19.00 ms", "22.00 ms"]
  expect tab.texts(css(".score")) == ["2 of 3 scenes on target"]
  expect worth_on(tab, "Sleep") == "+1 scene Cave"
}
