import json
import test_tabs { BoundingBox, BrowserTab, css, open_blank_tab }
import ./rules/diary { Diary }
import ./rules/keeper
import ./rules/river { Order }
import ./rules/weather { Weather }

// Opens the page on a saved game.
pub fn open_game(diary: Diary) -> BrowserTab { load(open_blank_tab(), diary) }

// The same, in a window of this size. One that's under 500 pixels either way is a phone's, and has
// a touch screen.
pub fn open_sized(diary: Diary, size: (Int, Int)) -> BrowserTab {
  tab = open_blank_tab()
  if is_phone(size) { tab.add_touch_screen() }
  tab.resize(size.0, size.1)
  load(tab, diary)
}

pub fn is_phone(size: (Int, Int)) -> Bool { min(size.0, size.1) < 500 }

fn load(tab: BrowserTab, diary: Diary) -> BrowserTab {
  tab.store(:local, "river-diary", json.encode(diary))
  tab.visit("/")
  tab
}

pub fn saved_diary(tab: BrowserTab) -> Diary {
  json.decode<Diary>(tab.stored(:local, "river-diary") else panic("nothing is saved"))
}

// The first plan of a new river, kept for so many years.
pub fn first_plan_after(years: Int) -> Diary {
  var diary = Diary { seed: 1, pending: [:schedule(:landing, :may)] }
  for _ in 0..years { diary.close_year() }
  diary
}

pub fn beds_on_map(tab: BrowserTab) -> List<Text> { tab.texts(css(".has-bed .name")) }

// Each arrow on the map, as "kind from to".
pub fn trails(tab: BrowserTab, group: Str) -> List<Text> {
  List.filled_by(tab.count(css("{group} .trail")), at => {
    tab.attribute(css("{group} .trail:nth-child({at + 1})"), "data-trail") else ""
  })
}

pub fn skip_year(tab: BrowserTab, year: Int) {
  tab.click("Run year {year}")
  tab.click("Skip")
}

// A wild river whose year 3 has this weather, as that year begins. It starts with the first plan,
// as a new river does, and each test runs on three such rivers.
pub fn third_year(
  weather: Weather,
  first: List<Order>,
  second: List<Order>,
  pending: List<Order> = [],
) -> Diary {
  plan: List<Order> = [:schedule(:landing, :may)]
  seed = keeper.seeds_with(weather)[each(0..3)]
  Diary { seed, climate: :wild, past: [plan + first, second], pending }
}

pub const rest_landing: List<Order> = [:schedule(:landing, none)]

// The smallest phones that the page is for, each way up, and windows of every shape beyond them,
// with one on each side of every width at which the layout changes.
pub const phones: List<(Int, Int)> = [
  (320, 568), (360, 740), (390, 844), (412, 915), (667, 375), (844, 390), (932, 430),
]

pub const windows: List<(Int, Int)> = [
  (543, 568), (544, 568), (767, 500), (768, 1024), (1093, 530), (1151, 640), (1151, 720),
  (1152, 500), (1366, 600), (1440, 900), (2560, 1440),
]

// A test that calls this runs once for each of them.
pub fn any_size() -> (Int, Int) { (phones + windows)[each(0..phones.size + windows.size)] }

// Whether there's this much room between two boxes, across or down.
pub fn are_apart(one: BoundingBox, other: BoundingBox, room: F64) -> Bool {
  not other.overlaps(BoundingBox {
    x: one.x - room,
    y: one.y - room,
    width: one.width + 2.0 * room,
    height: one.height + 2.0 * room,
  })
}

// Whether every match lies between the window's sides.
pub fn is_whole(tab: BrowserTab, target: Str, width: Int) -> Bool {
  tab.bounding_boxes(target).all(box => 0.0 <= box.x and box.x + box.width <= F64(width))
}

// Whether all of the one box is inside the other, to within the half pixel that scrolling rounds.
pub fn lies_in(inner: BoundingBox, outer: BoundingBox) -> Bool {
  outer.x - 0.5 <= inner.x
    and outer.y - 0.5 <= inner.y
    and inner.x + inner.width <= outer.x + outer.width + 0.5
    and inner.y + inner.height <= outer.y + outer.height + 0.5
}

pub fn window_box(size: (Int, Int)) -> BoundingBox {
  BoundingBox { x: 0.0, y: 0.0, width: F64(size.0), height: F64(size.1) }
}
