import json
import test_tabs { BrowserTab, css, open_blank_tab }
import ./layout
import ./rules/diary { Diary }
import ./rules/keeper
import ./rules/river { Order }
import ./rules/weather { Weather }

// Opens the page on a saved game.
pub fn open_game(diary: Diary) -> BrowserTab { load(open_blank_tab(), diary) }

// The same, in a window of this size. One that's under 500 pixels either way is a phone's, and has
// a touch screen.
pub fn open_sized(diary: Diary, size: (Int, Int)) -> BrowserTab {
  tab = open_blank_tab()
  if layout.is_phone(size) { tab.add_touch_screen() }
  tab.resize(size.0, size.1)
  load(tab, diary)
}

fn load(tab: BrowserTab, diary: Diary) -> BrowserTab {
  tab.store(:local, "river-diary", json.encode(diary))
  tab.visit("/")
  tab
}

pub fn saved_diary(tab: BrowserTab) -> Diary {
  json.decode<Diary>(tab.stored(:local, "river-diary") else panic("nothing is saved"))
}

// The first plan of a new river, kept for so many years.
pub fn first_plan_after(years: Int) -> Diary {
  var diary = Diary { seed: 1, pending: [:schedule(:landing, :may)] }
  for _ in 0..years { diary.close_year() }
  diary
}

pub fn beds_on_map(tab: BrowserTab) -> List<Text> { tab.texts(css(".has-bed .name")) }

// Each arrow on the map, as "kind from to".
pub fn trails(tab: BrowserTab, group: Str) -> List<Text> {
  List.filled_by(tab.count(css("{group} .trail")), at => {
    tab.attribute(css("{group} .trail:nth-child({at + 1})"), "data-trail") else ""
  })
}

pub fn skip_year(tab: BrowserTab, year: Int) {
  tab.click("Run year {year}")
  tab.click("Skip")
}

// A wild river whose year 3 has this weather, as that year begins. It starts with the first plan,
// as a new river does, and each test runs on three such rivers.
pub fn third_year(
  weather: Weather,
  first: List<Order>,
  second: List<Order>,
  pending: List<Order> = [],
) -> Diary {
  plan: List<Order> = [:schedule(:landing, :may)]
  seed = keeper.seeds_with(weather)[each(0..3)]
  Diary { seed, climate: :wild, past: [plan + first, second], pending }
}

pub const rest_landing: List<Order> = [:schedule(:landing, none)]
