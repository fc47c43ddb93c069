// Every place where a time can be typed or pasted.
import test_tabs { BrowserTab, css, role }
import ../pages { frame_times, open_with, saved_board }
import ../rules/example { ai, cave, measured, merged_board, shadows }
import ../rules/fix { Fix }
import ../rules/trade_offs { board_with, trade_shadows }

with test_tabs

test "a profiler's 12.345 that's typed over a cell becomes 12.35" {
  tab = open_with(merged_board())
  tab.click("Scene times")
  tab.type("AI in Cave", "12.345")
  tab.press("enter")
  expect frame_times(tab) == ["12.35 ms"] and tab.value("AI in Cave") == "12.35"
}

test "a measurement is rounded, and may then start from 0" {
  tab = open_with(merged_board())
  tab.click("Edit Half shadows")
  tab.type("Before, ms", "0.004")
  tab.type("After, ms", "1")
  tab.click("Save fix")
  expect frame_times(tab) == ["23.00 ms"]

  tab.click("Edit Half shadows")
  expect tab.value("Before, ms") == "0.00"
  tab.type("Before, ms", "6.504")
  tab.type("After, ms", "4.396")
  tab.click("Save fix")
  tab.click("Edit Half shadows")
  expect tab.value("Before, ms") == "6.50" and tab.value("After, ms") == "4.40"
}

type Place =
  | cell
  | pasted_cell
  | pasted_block
  | scene_form
  | added
  | before
  | after
  | own_time
  | pasted_own_time

// Returns the field's label.
fn go_to(tab: BrowserTab, place: Place) -> Text {
  (opener, field) = match place {
    :cell | :pasted_cell | :pasted_block => ("Scene times", "AI in Cave")
    :scene_form => ("Edit scene Cave", "AI")
    :added => ("Edit Half shadows", "Estimate, ms more")
    :before => ("Edit Half shadows", "Before, ms")
    :after => ("Edit Half shadows", "After, ms")
    :own_time | :pasted_own_time => ("Edit Half shadows", "Shadows in Cave, after")
  }

  tab.click(opener)
  if place == :added { tab.type("Effect", "Adds") }
  if place == :before { tab.type("After, ms", "0") }
  if place == :after { tab.type("Before, ms", "9999.99") }
  if place is :own_time | :pasted_own_time {
    tab.click("Shadows scene by scene")
    tab.type("Shadows in Cave, before", "20")
  }

  field
}

// Enters the text and saves it. Returns what the place then holds, or none if the page refused it
// and gave the range.
fn enter(tab: BrowserTab, place: Place, text: Str) -> Text? {
  saved = tab.stored(:local, "board")
  field = go_to(tab, place)
  match place {
    :pasted_cell | :pasted_own_time => tab.paste(field, text)
    :pasted_block => tab.paste(field, "{text}\t1")
    else => tab.type(field, text)
  }

  tab.press("enter")
  if tab.has_text(css("body"), "from 0 to 9999.99") {
    expect tab.stored(:local, "board") == saved
    return none
  }

  saved_in(tab, place)
}

fn saved_in(tab: BrowserTab, place: Place) -> Text {
  board = saved_board(tab)
  cut = board.fixes.value_at(0).cuts[shadows]
  measurement = cut.other_scenes else panic("it's merged")
  match place {
    :added => if cut.estimate is :adds(time) { "{time}" } else { "a percentage" }
    :before => "{measurement.before}"
    :after => "{measurement.after}"
    :own_time | :pasted_own_time => "{cut.in_scenes[cave].after}"
    else => "{board.scenes[cave].time(ai)}"
  }
}

test "every field for a time rounds it, halves up, and then applies the limits" {
  set_time_limit(120s)
  (tab, place) = (open_with(merged_board()), each(Place.all))
  expect enter(tab, place, "12.345") == "12.35"
  expect enter(tab, place, "1.005") == "1.01"
  expect enter(tab, place, "0.0050") == "0.01"
  expect enter(tab, place, "9999.994") == "9999.99"
  for text in ["9999.995", "fast", "-4"] {
    expect enter(tab, place, text) is none
    tab.reload()
  }
}

test "any time is saved as its nearest hundredth" {
  set_time_limit(120s)
  (tab, place) = (open_with(merged_board()), each(Place.all))
  for _ in 0..4 {
    (time, more) = (5 + Random.below(9_999_990), Random.below(1000))
    nearest = (time + 5) / 10
    expect enter(tab, place, "{time / 1000}.{(time % 1000).zero_pad(3)}{more}")
      == "{nearest / 100}.{(nearest % 100).zero_pad(2)}"
  }
}

test "every field for a time takes the decimal comma of a reader who writes one" {
  tab = open_with(merged_board(), language: "de")
  expect enter(tab, each(Place.all), "12,5") == "12.50"
}

test "a form's field shows the rounded time once it's left" {
  tab = open_with(merged_board())
  tab.click("Edit scene Cave")
  tab.type("AI", "12.345")
  expect tab.value("AI") == "12.345"
  tab.press("tab")
  expect tab.value("AI") == "12.35"
}

test "a paste into a cell that's being typed in adds to the typing" {
  tab = open_with(merged_board())
  tab.click("Scene times")
  tab.type("AI in Cave", "1")
  tab.paste("AI in Cave", "2.345")
  tab.press("enter")
  expect tab.value("AI in Cave") == "12.35"
}

test "a cell shows its saved time again after an entry that's refused, or that rounds to it" {
  tab = open_with(merged_board())
  tab.click("Scene times")
  tab.type("AI in Cave", each("fast", "10.001"))
  tab.press("enter")
  expect tab.value("AI in Cave") == "10.00" and tab.is_disabled("Undo last change")
}

test "a paste with no text leaves a cell alone" {
  tab = open_with(merged_board())
  tab.click("Scene times")
  tab.paste("AI in Cave", "", html: "<img>")
  expect tab.value("AI in Cave") == "10.00"
}

fn paste_at_end(tab: BrowserTab, field: Str, text: Str) {
  tab.press_in(field, "end")
  tab.paste(field, text)
}

test "a time that's pasted after the digits of Other scenes replaces them, each time" {
  cache = Fix { title: "Cache", stage: :measured, cuts: measured(trade_shadows, 10, 24, 18) }

  tab = open_with(board_with([cache]))
  tab.click("Edit Cache")
  for time in ["23", "22"] { paste_at_end(tab, "After, ms", time) }
  expect tab.value("After, ms") == "22.00"
  for step in ["Save fix", "Merge Cache"] { tab.click(step) }
  expect frame_times(tab) == ["22.00 ms", "19.00 ms", "20.17 ms"]
}

test "a time that's pasted after the digits in a scene's form replaces them" {
  tab = open_with(board_with([]))
  tab.click("Edit scene Cave")
  paste_at_end(tab, "Shadows", "19")
  tab.click("Save scene")
  expect frame_times(tab)[2] == "19.00 ms"
}

const every_field: List<Place> = [:cell, :scene_form, :added, :before, :after, :own_time]

test "in every field, a pasted time is saved as it was pasted, whatever was there" {
  set_time_limit(120s)
  (tab, place) = (open_with(merged_board()), each(every_field))
  for earlier in ["blank", "saved", "pasted", "typed and left", "typed and erased"] {
    field = go_to(tab, place)
    match earlier {
      "blank" => tab.type(field, "")
      "pasted" => paste_at_end(tab, field, "23")
      "typed and left" => {
        tab.type(field, "18.00")
        tab.press("tab")
      }
      "typed and erased" => for key in ["end", "5", "backspace"] { tab.press_in(field, key) }
      else => expect tab.value(field) != ""
    }

    // A spreadsheet ends even one cell with a new line.
    time = "{Random.below(10_000)}.{Random.below(100).zero_pad(2)}"
    paste_at_end(tab, field, time + ["", "\n", "\r\n"][Random.below(3)])
    tab.press("enter")
    expect saved_in(tab, place) == time
  }
}

test "in every field, the page says so if a pasted time has joined some typing" {
  set_time_limit(120s)
  (tab, place) = (open_with(merged_board()), each(every_field))
  field = go_to(tab, place)
  tab.type(field, "18.00")
  tab.paste(field, "22")
  expect tab.is_visible("“22” has joined what you were typing, so the field reads 18.0022.")
}

test "a form's single field takes a block only if that has just one time in it" {
  set_time_limit(120s)
  (tab, place) = (open_with(merged_board()), each(Place.scene_form, Place.after))
  field = go_to(tab, place)
  for text in ["24\t18", "24\n18", "fast"] {
    paste_at_end(tab, field, text)
    tab.press("enter")
    expect tab.has_text(role(:alert), "from 0 to 9999.99") and saved_board(tab) == merged_board()
  }

  paste_at_end(tab, field, "22\t")
  expect tab.count(role(:alert)) == 0
  tab.press("enter")
  expect saved_in(tab, place) == "22.00"
}
