import json
import test_tabs { BrowserTab, css, open_tab, role }
import ./helpers { open_game, saved_diary }
import ./rules/diary { Diary }
import ./rules/river { Order }

with test_tabs

// A tab that the browser has frozen doesn't hear what another tab saves.
fn save_unheard(tab: BrowserTab, diary: Diary) {
  tab.store(:local, "river-diary", json.encode(diary), is_heard: false)
}

test "a tab that slept through three years doesn't run a year that it never showed" {
  tab = open_game(Diary { seed: 1 })
  save_unheard(tab, Diary { seed: 1, past: [[], [], []] })
  tab.click("Run year 1")
  expect saved_diary(tab).past.size == 3
  expect tab.texts(css(".year")) == ["Year 4 of 30"] and tab.is_enabled("Run year 4")
}

// The clicks that make each kind of change to the save.
const changes: List<List<Text>> = [
  ["June"],
  ["Iris as mother"],
  ["Mill Weir, shut", "Build it for 3 grants"],
  ["Run year 2"],
  ["Take back last year"],
  ["New river", "Wild river", "Start again"],
]

test "a click changes the save just if that's the river that was on show" {
  set_time_limit(120s)
  clicks = changes[each(0..changes.size)]
  shown = Diary { seed: 1, past: [[]] }
  newest = each(
    shown,
    Diary { ..shown, seed: 2 },
    Diary { ..shown, climate: :wild },
    Diary { ..shown, past: [[], []] },
    Diary { ..shown, pending: [:schedule(:heron, :may)] },
  )

  tab = open_game(shown)
  save_unheard(tab, newest)
  for target in clicks { tab.click(target) }
  expect (saved_diary(tab) != newest) == (newest == shown)
}

test "play goes on while the browser has no room, and is all saved once it has" {
  tab = open_game(Diary { seed: 1 })
  tab.set_storage_full(true)
  tab.click("May")
  helpers.skip_year(tab, 1)
  expect tab.has_text(role(:alert), "couldn't be saved")
  tab.set_storage_full(false)
  tab.click("June")
  expect saved_diary(tab)
    == Diary { seed: 1, past: [[:schedule(:landing, :may)]], pending: [:schedule(:landing, :june)] }
}

test "the ending asks before it throws the river away" {
  retired = Diary { seed: 1, past: List.filled(30, List<Order>()) }
  tab = open_game(retired)
  tab.click("How it ended")
  tab.click("Start a new river")
  tab.click("Wild river")
  expect saved_diary(tab) == retired and tab.is_visible("Start a new river?")
  tab.press("escape")
  expect saved_diary(tab) == retired and tab.is_visible("The keeper retires")
}

test "a double click on taking back a year doesn't throw that year's plans away" {
  tab = open_game(Diary { seed: 1, past: [[], [:open(:weir), :schedule(:heron, :may)]] })
  tab.double_click("Take back last year")
  expect saved_diary(tab)
    == Diary { seed: 1, past: [[]], pending: [:open(:weir), :schedule(:heron, :may)] }
}

test "a yes is about the river that was asked about, and not one that another tab has saved since" {
  (button, yes) = each(("New river", "Start again"), ("Take back last year", "Take it back"))
  tab = open_game(Diary { seed: 1, past: [[]], pending: [:open(:weir)] })
  tab.click(button)
  if button == "New river" { tab.click("Gentle river") }
  helpers.skip_year(open_tab("/"), 2)
  tab.click(yes)
  expect saved_diary(tab) == Diary { seed: 1, past: [[], [:open(:weir)]] }
}

test "wherever a save is cut short, the keeper is told, and its text is kept" {
  whole = json.encode(Diary { seed: 1, past: [[:open(:weir)]], pending: [:schedule(:heron, none)] })
  text = whole.first_bytes(whole.size * each(1..=8) / 8)
  tab = open_tab("/")
  tab.store(:local, "river-diary", text)
  tab.reload()
  expect tab.count(role(:alert)) == if text == whole { 0 } else { 1 }

  tab.click("June")
  expect tab.count(role(:alert)) == 0
  expect text == whole or tab.stored(:local, "river-diary.unread") == text
}
