// Opening the page on a game, working its controls, and reading back what it shows.
import json
import test_tabs { BrowserTab, css, open_blank_tab }
import ./layout
import ./rules/diary { Diary }
import ./rules/fish { Fish }
import ./rules/valley { Reach }

// Opens the page on a saved game.
pub fn open_game(diary: Diary) -> BrowserTab { load(open_blank_tab(), diary) }

// The same, in a window of this size. One that's under 500 pixels either way is a phone's, and has
// a touch screen.
pub fn open_sized(diary: Diary, size: (Int, Int)) -> BrowserTab {
  tab = open_blank_tab()
  if layout.is_phone(size) { tab.add_touch_screen() }
  tab.resize(size.0, size.1)
  load(tab, diary)
}

fn load(tab: BrowserTab, diary: Diary) -> BrowserTab {
  tab.store(:local, "river-diary", json.encode(diary))
  tab.visit("/")
  tab
}

pub fn saved_diary(tab: BrowserTab) -> Diary {
  json.decode<Diary>(tab.stored(:local, "river-diary") else panic("nothing is saved"))
}

// This goes by the keyboard, which gets to a sign wherever the page is scrolled.
pub fn visit(tab: BrowserTab, reach: Reach) {
  tab.press_in(css("[data-reach={reach.name}]"), "enter")
}

// The names on the cards of the bed that's on show, oldest first.
pub fn mussels(tab: BrowserTab) -> List<Text> { tab.texts(css(".mussels .name")) }

pub fn mussels_at(tab: BrowserTab, reach: Reach) -> List<Text> {
  visit(tab, reach)
  mussels(tab)
}

// Such as "5 grants".
pub fn grants(tab: BrowserTab) -> Text {
  [shown] = tab.texts(css(".grants")) else panic("the grants aren't shown just once")
  shown
}

// The young that the map promises a reach, such as "+9". It's empty if there are none.
pub fn plus(tab: BrowserTab, reach: Reach) -> Text {
  tab.texts(css("[data-reach={reach.name}] .young")).join("")
}

// How far across the map a fish is drawn, in whole units of the map.
pub fn fish_across(tab: BrowserTab, fish: Fish) -> Int {
  place = tab.attribute(css(".swimmer[data-fish={fish.name}]"), "transform") else panic("no fish")
  across = place.strip_prefix("translate(")?.cut(' ').0.to_float() else panic("no place")
  across.floor().to_int() else panic("no place")
}

pub fn beds_on_map(tab: BrowserTab) -> List<Text> { tab.texts(css(".has-bed .name")) }

// Each arrow on the map, as "kind from to".
pub fn trails(tab: BrowserTab, group: Str) -> List<Text> {
  List.filled_by(tab.count(css("{group} .trail")), at => {
    tab.attribute(css("{group} .trail:nth-child({at + 1})"), "data-trail") else ""
  })
}

pub fn skip_year(tab: BrowserTab, year: Int) {
  tab.click("Run year {year}")
  tab.click("Skip")
}
