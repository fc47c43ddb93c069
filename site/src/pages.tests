// What the page tests share. Most begin with the small board in rules/example.tests.
import json
import test_tabs { BrowserTab, css, open_blank_tab }
import ./rules/board { Board }
import ./rules/example
import ./rules/frame { Side }

pub fn open_with(board: Board, language: Str = "en-US") -> BrowserTab {
  tab = open_blank_tab()
  tab.set_language(language)
  tab.store(:local, "board", json.encode(board))
  tab.visit("/")
  tab
}

pub fn open_small_board() -> BrowserTab { open_with(example.small_board()) }

pub fn saved_board(tab: BrowserTab) -> Board {
  json.decode<Board>(tab.stored(:local, "board") else panic("nothing is saved"))
}

// Saves a change as another tab would, without telling this one. A tab isn't told if it's frozen,
// or in the back/forward cache.
pub fn change_unheard<E>(tab: BrowserTab, make_change: fn(edit Board) fails E)
    fails E | json.Error {
  var theirs = saved_board(tab)
  make_change(edit theirs)
  tab.store(:local, "board", json.encode(theirs), is_heard: false)
}

pub fn add_fix(tab: BrowserTab, title: Str) {
  tab.click("New fix")
  tab.type("Title", title)
  tab.type("Estimate, % less", "10")
  tab.click("Save fix")
}

pub fn begin_scene(tab: BrowserTab, name: Str, ai: Str, shadows: Str) {
  tab.click("Add scene")
  for (label, text) in [("Name", name), ("AI", ai), ("Shadows", shadows)] { tab.type(label, text) }
}

// Opens the rows for Shadows in the form of a fix called Cache.
pub fn open_rows(tab: BrowserTab) {
  tab.click("Edit Cache")
  tab.click("Shadows scene by scene")
}

// The tab has to be showing Scene times.
pub fn add_logic_cost(tab: BrowserTab, name: Str) {
  tab.click("Edit costs")
  tab.type("New logic cost", name)
  tab.press("enter")
  tab.click("Done")
}

pub fn import_board(tab: BrowserTab, file: [u8]) {
  tab.add_file("board.json", "application/json", file)
  tab.type(css("input[type=file]"), "board.json")
}

// The small board's ids, in a file where they stand for other things.
pub fn other_project() -> List<u8> {
  json.encode(example.small_board())
    .replace("Lazy AI", "Stranger")
    .replace("Shadows", "Audio")
    .into_bytes()
}

pub fn frame_times(tab: BrowserTab) -> List<Text> { tab.texts(css(".scenes .frame-time")) }

pub fn side_times(tab: BrowserTab, side: Side) -> List<Text> {
  tab.texts(css(".lane[data-side={side.name}] .time"))
}

pub fn cards_in(tab: BrowserTab, stage: Str) -> List<Text> {
  tab.texts(css("[data-stage={stage}] .title"))
}

// A target for one part of a card.
pub fn on_card(title: Str, part: Str) -> Text { css(`.fix[aria-label="` + title + `"] ` + part) }

pub fn worth_on(tab: BrowserTab, title: Str) -> Text {
  tab.texts(on_card(title, ".worth")).join("")
}
