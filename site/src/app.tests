import json
import test_tabs { css, open_blank_tab, open_tab, role }
import ./pages {
  add_fix, add_logic_cost, cards_in, frame_times, import_board, open_small_board, worth_on,
}
import ./rules/example
import ./rules/older_boards

with test_tabs

test "a team can go from nothing to a scene on target" {
  tab = open_tab("/")
  tab.click("Start your own")
  expect tab.is_visible("Add a scene, with its times from the profiler.")

  tab.press("s")
  tab.type("Name", "Arena")
  tab.type("AI", "40")
  tab.type("Shadows", "31")
  tab.press("enter")
  tab.press("n")
  tab.type("Title", "Think less")
  tab.type("Estimate, % less", "10")
  tab.press("enter")
  expect worth_on(tab, "Think less") == "4.00 ms nearer No scene reaches the target"

  tab.click("Start Think less")
  tab.click("Measure Think less")
  tab.type("Before, ms", "40")
  tab.type("After, ms", "25")
  tab.press("enter")
  tab.click("Merge Think less")
  expect frame_times(tab) == ["31.00 ms"]
  expect tab.texts(css(".score")) == ["1 of 1 scenes on target"]

  tab.press("ctrl+z")
  expect frame_times(tab) == ["40.00 ms"]
}

test "a board that's exported can be imported in another browser" {
  tab = open_small_board()
  tab.click("Merge Small shadows")
  tab.click("Export this board")

  other = open_tab("/", browser: "colleague")
  other.click("What if Cache crowd paths")
  import_board(other, tab.downloads()[0].body)
  expect frame_times(other) == ["14.00 ms", "24.00 ms", "25.00 ms", "2.00 ms"]
  expect other.value("Project") == "Tiny" and other.value("Target frame rate") == "50"
}

test "a file that isn't a board changes nothing" {
  tab = open_small_board()
  tab.add_file("notes.json", "application/json", `{"project": "Other"}`.bytes)
  tab.type(css("input[type=file]"), "notes.json")
  expect tab.is_visible("That file isn't a board from this page, so nothing was changed.")
  expect tab.value("Project") == "Tiny"
}

test "replacing a board asks first, and can be undone" {
  tab = open_small_board()
  for answer in ["Cancel", "Replace"] {
    expect frame_times(tab).size == 4
    tab.click("More")
    tab.click("Load the sample")
    tab.click(answer)
  }

  expect frame_times(tab).size == 8
  tab.click("Undo")
  expect cards_in(tab, "trying") == ["Lazy AI"]
}

test "a sample whose changes have been undone is replaced without asking" {
  tab = open_tab("/")
  add_fix(tab, "Passing thought")
  tab.click("Undo last change")
  tab.click("Start your own")
  expect frame_times(tab) == []
}

test "the page says so when the saved board can't be read" {
  tab = open_blank_tab()
  tab.store(:local, "board", "not a board")
  tab.visit("/")
  expect tab.has_text(role(:alert), "couldn't be read")
}

test "a board that can't be read can still be downloaded after the sample has been changed" {
  tab = open_blank_tab()
  tab.store(:local, "board", `{"stet_version":3,"project":"From a later build"}`)
  tab.visit("/")
  tab.click("Start your own")
  tab.click("More")
  tab.click("Download the unreadable board")
  expect tab.downloads()[0].text() == `{"stet_version":3,"project":"From a later build"}`
}

test "whatever is unreadable, and whatever is done next, the saved text comes back as it was" {
  text = each("not a board", "[]", json.encode(example.small_board()).replace("trying", "merged"))
  tab = open_blank_tab()
  tab.store(:local, "board", text)
  tab.visit("/")
  changes = each(0..3)
  for n in 0..changes { add_fix(tab, "Fix {n}") }
  if each(true, false) { tab.reload() }

  tab.click("More")
  tab.click("Download the unreadable board")
  expect tab.downloads()[0].text() == text
}

test "there's no unreadable board to download when the saved one is fine" {
  tab = open_small_board()
  tab.click("More")
  expect tab.is_visible("Load the sample") and not tab.is_visible("Download the unreadable board")
}

test "a board from the first layout opens, and a new cost inherits none of its times" {
  old_board = `{"project":"Old","target_fps":30,"costs":[[1,{"name":"AI","side":"logic"}]],`
    + `"scenes":[[2,{"name":"Cave","times":[[1,20],[4,30]]}]],`
    + `"fixes":[[3,{"title":"Hollow","stage":"merged","cuts":[]}]],"next_id":4}`
  tab = open_blank_tab()
  if each("saved", "imported") == "saved" {
    tab.store(:local, "board", old_board)
    tab.visit("/")
  } else {
    tab.visit("/")
    import_board(tab, old_board.bytes)
  }

  expect cards_in(tab, "trying") == ["Hollow"] and cards_in(tab, "merged") == []
  tab.click("Scene times")
  add_logic_cost(tab, "Audio")
  expect tab.value("Audio in Cave") == "0.00" and frame_times(tab) == ["20.00 ms"]
}

test "a board from before a fix could add time opens with the same figures" {
  tab = open_blank_tab()
  if each("saved", "imported") == "saved" {
    tab.store(:local, "board", older_boards.export)
    tab.visit("/")
  } else {
    tab.visit("/")
    import_board(tab, older_boards.export.bytes)
  }

  expect frame_times(tab) == ["24.00 ms", "26.00 ms", "25.00 ms", "4.00 ms"]
  expect tab.texts(css(".cut"))
    == ["Water −50% est.", "Physics −25% est.", "AI −25% est.", "Shadows −50% 90%"]
}

test "the help opens from the keyboard" {
  tab = open_small_board()
  tab.press("?")
  expect tab.is_visible(role(:dialog, "How it works"))
}

// Where the keyboard finds what each tooltip says, if it isn't on a button.
const tips_with_another_way: List<Text> = [
  ".cut",                                // The fix's form.
  ".scope",                              // The fix's form.
  ".pips i",                             // The scenes that each step lists.
  ".scene:has(button[data-tip]) .cost",  // The tooltip on the scene's name.
]

test "no tooltip is for the mouse alone" {
  tab = open_tab("/")
  tab.click(role(:tab, each("Board", "Ranking", "Pairs", "Route", "Scene times")))
  expect tab.count(css("[data-tip]:not(button)")) > 0
  expect tab.count(css("[data-tip]:not(button, {tips_with_another_way.join(", ")})")) == 0
}

test "nothing that someone clicks or types at random breaks the page" {
  set_time_limit(120s)
  open_small_board().run_random_steps(80)
}

test "every tab and the fix's form fit a phone" {
  tab = open_tab("/")
  tab.resize(375, 800)
  for name in ["Board", "Ranking", "Pairs", "Route", "Scene times"] {
    tab.click(role(:tab, name))
    expect not tab.overflows_horizontally(css("html"))
  }

  tab.click("New fix")
  tab.click("AI scene by scene")
  expect not tab.overflows_horizontally(role(:dialog, "New fix"))
}
