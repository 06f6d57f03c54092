// Keeping a mussel, so that it never makes way for young.
import test_tabs { BrowserTab, css }
import ./helpers { grants, mussels, open_game, saved_diary, skip_year, visit }
import ./rules/diary { Diary }
import ./rules/games { first_plan_after, third_year }

with test_tabs

const first_nine: List<Text> = [
  "Garnet", "Quill", "Amber", "Linnet", "Teal", "Ember", "Pebble", "Inky", "Jet",
]

const the_nine: List<Text> = [
  "Shale", "Cobble", "Onyx", "Zinnia", "Ivory", "Sable", "Button", "Nacre", "Violet",
]

const fourth_years_young: List<Text> = [
  "Hazel", "Rowan", "Ash", "Marl", "Thimble", "Fawn", "Pip", "Ada", "Juniper",
]

// Willow Pool in year 3 of the first plan, on each of three gentle rivers.
fn open_willow() -> BrowserTab {
  tab = open_game(Diary { ..first_plan_after(2), seed: each(1..=3) })
  visit(tab, :willow)
  expect mussels(tab) == first_nine and kept(tab).is_empty()
  tab
}

fn parents_and(third: Text, young: [Text]) -> List<Text> { first_nine[..2] + [third] + young }

// The mussels whose cards are marked. The chart has to mark just the same ones.
fn kept(tab: BrowserTab) -> List<Text> {
  lures = tab.texts(css(".mussels li:has(.kept-tag) .traits"))
  expect tab.count(css(".dot .kept-square")) == lures.size
  for lure in lures {
    [shape, twitch] =
      lure.split_text("·").list().filter_map(it => it.to_int()) else panic("no lure")
    expect tab.count(css(".dot[transform='translate({shape} {100 - twitch})'] .kept-square")) > 0
  }

  tab.texts(css(".mussels li:has(.kept-tag) .name"))
}

fn rest_old_landing(tab: BrowserTab) {
  visit(tab, :landing)
  tab.click("Rest this year")
  visit(tab, :willow)
}

test "keeping is free, and a kept mussel stays while younger ones make way" {
  tab = open_willow()
  tab.click("Keep Amber")
  expect grants(tab) == "5 grants" and kept(tab) == ["Amber"]
  expect tab.texts(css(".kept-tag")) == ["Kept"]
  skip_year(tab, 3)
  expect mussels(tab) == parents_and("Amber", the_nine) and kept(tab) == ["Amber"]
  skip_year(tab, 4)
  expect mussels(tab) == parents_and("Amber", fourth_years_young) and kept(tab) == ["Amber"]
}

test "a mussel that's kept and let go again makes way as if nothing was pressed" {
  tab = open_willow()
  for _ in 0..each(0, 2) { tab.click("Keep Amber") }
  skip_year(tab, 3)
  expect mussels(tab) == parents_and("Jet", the_nine) and kept(tab).is_empty()
}

test "a mussel that's let go stays in its bed, as old as it was" {
  tab = open_willow()
  tab.click("Keep Amber")
  skip_year(tab, 3)
  tab.click("Keep Amber")
  expect mussels(tab) == parents_and("Amber", the_nine) and kept(tab).is_empty()
  skip_year(tab, 4)
  expect mussels(tab) == parents_and("Violet", fourth_years_young)
}

test "a kept parent stays kept when it stops being a parent" {
  tab = open_willow()
  tab.click("Keep Garnet")
  expect tab.texts(css(".parents b")) == ["Mother: Garnet", "Father: Quill"]
  tab.click("Linnet as mother")
  skip_year(tab, 3)
  expect mussels(tab) == parents_and("Linnet", the_nine) and kept(tab) == ["Garnet"]
  expect tab.texts(css(".parents b")) == ["Mother: Linnet", "Father: Quill"]
}

test "keeping is saved, and taken back, like any other plan" {
  tab = open_willow()
  tab.click("Keep Amber")
  skip_year(tab, 3)
  tab.reload()
  visit(tab, :willow)
  expect kept(tab) == ["Amber"]
  tab.click("Keep Amber")
  tab.click("Take back last year")
  expect tab.has_text(css("dialog"), "Take back year 3?") and kept(tab).is_empty()
  tab.click("Take it back")
  expect tab.texts(css(".year")) == ["Year 3 of 30"]
  expect mussels(tab) == first_nine and kept(tab) == ["Amber"]
}

test "a flood takes a kept mussel, unless its reach has boulders" {
  has_boulders = each(false, true)
  tab = open_game(third_year(:flood(:millstream), [], []))
  visit(tab, :willow)
  tab.click("Keep Amber")
  rest_old_landing(tab)
  if has_boulders { tab.click("Put boulders for 1 grant") }
  skip_year(tab, 3)
  if has_boulders {
    expect mussels(tab) == parents_and("Amber", the_nine) and kept(tab) == ["Amber"]
    return
  }

  expect mussels(tab) == ["Garnet", "Quill"] and kept(tab).is_empty()
  tab.click("Logbook")
  expect tab.texts(css("dialog .taken"))
    == ["7 mussels and 9 young. Grown: Amber, Linnet, Teal, Ember, Pebble, Inky, Jet"]
}

test "a retired keeper sees which mussels are kept, and can't change that" {
  set_time_limit(120s)
  tab = open_willow()
  tab.click("Keep Amber")
  rest_old_landing(tab)
  for year in 3..=30 { skip_year(tab, year) }
  tab.click("Look around")
  expect mussels(tab) == parents_and("Amber", the_nine) and kept(tab) == ["Amber"]
  expect tab.count(css(".mussels button")) == 0
  tab.click("Take back last year")
  expect tab.count(css(".mussels button", text: "Keep")) == 12 and kept(tab) == ["Amber"]
}

test "the keyboard keeps a mussel and lets it go, and its button holds the focus" {
  key = each("enter", "space")
  tab = open_game(first_plan_after(2))
  visit(tab, :willow)
  tab.focus("Amber as father")
  tab.press("tab")
  for is_kept in [true, false] {
    tab.press(key)
    expect tab.is_focused("Keep Amber") and kept(tab).has("Amber") == is_kept
    expect tab.attribute("Keep Amber", "aria-pressed") == "{is_kept}"
  }
}

test "on a phone, a finger keeps a mussel and lets it go" {
  tab = test_tabs.open_blank_tab()
  tab.add_touch_screen()
  tab.resize(360, 740)
  tab.visit("/")
  tab.tap("Keep Yarrow")
  button = tab.bounding_box("Keep Yarrow")
  expect kept(tab) == ["Yarrow"] and button.height >= 36.0 and button.width >= 80.0
  expect not tab.overflows_horizontally(css("html"))
  tab.tap("Keep Yarrow")
  expect kept(tab).is_empty()
}

// If the cards moved, a second press would land on a parent's button.
test "the cards stay where they are as the room for young runs out" {
  set_time_limit(120s)
  tab = open_game(first_plan_after(3))
  tab.resize(each(360, 1180), 740)
  visit(tab, :willow)
  depth = depth_of_cards(tab)
  expect tab.texts(css(".growing")) == ["9 young next year"]
  for name in mussels(tab) {
    tab.click("Keep {name}")
    expect depth_of_cards(tab) == depth
  }

  expect tab.texts(css(".growing")) == ["No room for any of next year’s 9 young"]
}

// How far the foot of the cards is below the parents, however the page has scrolled.
fn depth_of_cards(tab: BrowserTab) -> F64 {
  cards = tab.bounding_box(css(".mussels"))
  (cards.y + cards.height - tab.bounding_box(css(".pairing")).y).round()
}

test "two tabs that each keep a mussel share both" {
  first = open_game(first_plan_after(2))
  second = test_tabs.open_tab("/")
  for tab in [first, second] { visit(tab, :willow) }
  first.click("Keep Amber")
  second.click("Keep Teal")
  expect kept(first) == ["Amber", "Teal"] and kept(second) == ["Amber", "Teal"]
  expect saved_diary(first).pending == [:keep(:willow, 14), :keep(:willow, 16)]
}

test "the help explains keeping" {
  tab = test_tabs.open_tab("/")
  tab.click("How to play")
  for words in [
    "Press Keep on its card",
    "neither parents nor kept make way",
    "a flood takes a kept",
  ] {
    expect tab.has_text(css("dialog"), words)
  }
}
