import test_tabs { role }
import ./pages { open_small_board }

with test_tabs

test "a reload asks before it loses what's typed in a fix's form" {
  tab = open_small_board()
  tab.click("New fix")
  tab.type("Title", "A long thought")
  tab.reload()
  expect tab.browser_messages() == ["Leave site?"]
}

test "Done asks before it loses a new cost that hasn't been added" {
  tab = open_small_board()
  for step in ["Scene times", "Edit costs"] { tab.click(step) }
  tab.type("New logic cost", "Audio")
  tab.click("Done")
  tab.click("Keep editing")
  expect tab.value("New logic cost") == "Audio"
}
