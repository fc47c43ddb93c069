import test_tabs { BrowserTab, role }
import ./pages { add_fix, open_small_board }

with test_tabs

// Every dialog that holds typing until it's saved, with the button that opens it and a field.
const forms: List<(Text, Text)> = [
  ("New fix", "Title"),
  ("Edit Lazy AI", "Note"),
  ("Add scene", "Name"),
  ("Edit scene Cave", "Name"),
  ("Edit costs", "New logic cost"),
  ("Edit costs", "New drawing cost"),
]

fn open_form(button: Str) -> BrowserTab {
  tab = open_small_board()
  if button == "Edit costs" { tab.click("Scene times") }
  tab.click(button)
  tab
}

test "leaving any form asks first, just when something has been typed in it" {
  set_time_limit(120s)
  ((button, field), has_typed) = (each(forms), each(true, false))
  tab = open_form(button)
  if has_typed { tab.type(field, "A long thought") }

  match each("escape", "reload") {
    "escape" => {
      tab.press("escape")
      expect tab.is_visible(role(:button, "Keep editing")) == has_typed
    }
    else => {
      tab.reload()
      expect tab.browser_messages() == if has_typed { ["Leave site?"] } else { [] }
    }
  }
}

test "a reload asks before it loses what's typed in a fix's form" {
  tab = open_form("New fix")
  tab.type("Title", "A long thought")
  tab.reload()
  expect tab.browser_messages() == ["Leave site?"]
}

test "Done asks before it loses a new cost that hasn't been added" {
  tab = open_form("Edit costs")
  tab.type("New logic cost", "Audio")
  tab.click("Done")
  tab.click("Keep editing")
  expect tab.value("New logic cost") == "Audio"
}

test "a reload doesn't ask once the form has been saved" {
  tab = open_small_board()
  add_fix(tab, "Saved")
  tab.reload()
  expect tab.browser_messages() == []
}
