import json
import test_tabs { BrowserTab, css }
import ./helpers { open_game }
import ./rules/diary { Diary }

with test_tabs

fn saved_diary(tab: BrowserTab) -> Diary {
  json.decode<Diary>(tab.stored(:local, "river-diary") else panic("nothing is saved"))
}

// A tab that the browser has frozen doesn't hear what another tab saves.
fn save_unheard(tab: BrowserTab, diary: Diary) {
  tab.store(:local, "river-diary", json.encode(diary), is_heard: false)
}

test "a tab that slept through three years doesn't run a year that it never showed" {
  tab = open_game(Diary { seed: 1 })
  save_unheard(tab, Diary { seed: 1, past: [[], [], []] })
  tab.click("Run year 1")
  expect saved_diary(tab).past.size == 3
  expect tab.texts(css(".year")) == ["Year 4 of 30"] and tab.is_enabled("Run year 4")
}
