import json
import test_tabs { BrowserTab, css, open_blank_tab }
import ./rules/diary { Diary }

// Opens the page on a saved game.
pub fn open_game(diary: Diary) -> BrowserTab {
  tab = open_blank_tab()
  tab.store(:local, "river-diary", json.encode(diary))
  tab.visit("/")
  tab
}

pub fn beds_on_map(tab: BrowserTab) -> List<Text> { tab.texts(css(".has-bed .name")) }
