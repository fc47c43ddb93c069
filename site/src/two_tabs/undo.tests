// Undo never erases another tab's work.
import test_tabs { BrowserTab, css, open_tab, role }
import ../pages { change_unheard, open_small_board }

with test_tabs

test "two tabs keep each other's changes, and neither can undo the other's" {
  first = open_small_board()
  second = open_tab("/")
  first.click("Start Flat water")
  second.click("Merge Small shadows")
  expect first.is_disabled("Undo last change")

  first.click("Start Sleepy physics")
  for tab in [first, second] {
    expect tab.texts(css(".stage .count")) == ["0", "3", "0", "1"]
  }
}

test "Undo doesn't erase another tab's work that this one wasn't told of" {
  tab = open_small_board()
  tab.click("Start Flat water")
  change_unheard(tab, board => board.project = "Theirs")
  tab.click("Undo last change")
  expect tab.value("Project") == "Theirs" and tab.is_disabled("Undo last change")
}

table Button | label: Str {
  undo       | "Undo last change"
  redo       | "Redo"
  toast      | "Undo"
  merge      | "Merge Small shadows"
  start      | "Start Flat water"
}

fn press_each(tab: BrowserTab, buttons: [Button]) {
  for button in buttons {
    target = role(:button, button.label)
    if tab.is_visible(target) and tab.is_enabled(target) { tab.click(target) }
  }
}

test "no button erases another tab's work that this one wasn't told of" {
  set_time_limit(120s)
  tab = open_small_board()
  press_each(tab, if each("toast", "redo") == "toast" { [:merge] } else { [:start, :merge, :undo] })
  change_unheard(tab, board => board.project = "Theirs")
  press_each(tab, [each(Button.all), each(Button.undo, Button.redo)])
  tab.reload()
  expect tab.value("Project") == "Theirs"
}
