// What the page tests share. Most begin with the small board in rules/example.tests.
import json
import test_tabs { BrowserTab, css, open_blank_tab }
import ./rules/board { Board }
import ./rules/example

pub fn open_with(board: Board) -> BrowserTab {
  tab = open_blank_tab()
  tab.store(:local, "board", json.encode(board))
  tab.visit("/")
  tab
}

pub fn open_small_board() -> BrowserTab { open_with(example.small_board()) }

pub fn frame_times(tab: BrowserTab) -> List<Text> { tab.texts(css(".scenes .frame-time")) }
