// A retired keeper can look at everything, and change nothing.
import json
import test_tabs { BrowserTab, css, role }
import ./helpers { grants, open_game, saved_diary, skip_year, trails, visit }
import ./rules/diary { Diary }
import ./rules/games { first_plan_after }
import ./rules/river
import ./rules/valley { Barrier, Reach }

with test_tabs

fn click_if_offered(tab: BrowserTab, target: Str) {
  if tab.count(target) > 0 and tab.is_enabled(target) { tab.click(target) }
}

test "a retired keeper can't pick a month or a mother, or build a passage" {
  tab = open_game(first_plan_after(29))
  skip_year(tab, 30)
  tab.click("Look around")
  expect grants(tab) == "33 grants"

  click_if_offered(tab, role(:button, "June"))
  tab.click(css("[data-slot='bass june']"))
  click_if_offered(tab, role(:button, "Iris as mother"))
  tab.press_in("Mill Weir, shut", "enter")
  click_if_offered(tab, role(:button, "Build it for 3 grants"))
  expect saved_diary(tab) == first_plan_after(30) and grants(tab) == "33 grants"
}

test "taking back year 30 asks nothing, and lets the keeper give orders again" {
  tab = open_game(first_plan_after(30))
  tab.click(css("[data-slot='bass june']"))
  tab.click("Take back last year")
  expect tab.count(css("dialog")) == 0 and grants(tab) == "32 grants"

  tab.click("June")
  tab.click("Iris as mother")
  tab.click("Mill Weir, shut")
  tab.click("Build it for 3 grants")
  expect grants(tab) == "29 grants"
  expect saved_diary(tab).pending
    == [:schedule(:landing, :june), :choose(:landing, :mother, 7), :open(:weir)]
}

test "a tab that's still in year 30 gives no order once another has retired" {
  is_heard = each(true, false)
  tab = open_game(first_plan_after(29))
  tab.press_in("Mill Weir, shut", "enter")
  tab.store(:local, "river-diary", json.encode(first_plan_after(30)), is_heard: is_heard)
  click_if_offered(tab, role(:button, "Build it for 3 grants"))
  expect saved_diary(tab) == first_plan_after(30) and tab.texts(css(".year")) == ["Retired"]
}

test "orders that were saved after retirement are still carried out" {
  late: List<river.Order> = [
    :schedule(:landing, :june), :choose(:landing, :mother, 7), :open(:weir),
  ]
  tab = open_game(Diary { ..first_plan_after(30), pending: late })
  expect tab.texts(css("[data-reach=landing] .month")) == ["Jun"] and tab.is_visible("Mother: Iris")
  expect grants(tab) == "30 grants" and tab.is_visible("Mill Weir, open")
}

// What the page offers or urges, on a tour of every reach and barrier.
fn invitations(tab: BrowserTab) -> Set<Text> {
  marks = [
    ".timetable button", ".page button", "dialog .primary", ".price", ".cost", ".planned .trail",
    ".taken",
  ]
  phrases = ["Pick a", "would bite", "until you open"]
  signs = Reach.all.map(reach => css("[data-reach={reach.name}]"))
    + Barrier.all.map(barrier => css(".barrier[aria-label^='{barrier.title}']"))

  var found = Set<Text>()
  for sign in signs {
    tab.press_in(sign, "enter")
    screen = tab.screen()
    for mark in marks.filter(it => tab.count(css(it)) > 0) { found.add(mark) }
    for phrase in phrases.filter(it => screen.contains(it)) { found.add(phrase) }
    expect tab.texts(css("aside h2, dialog h2")).any(title => tab.name_of(sign).starts_with(title))
    tab.press("escape")
  }

  found
}

test "every reach and barrier can still be looked at, and none invites an order" {
  set_time_limit(120s)
  passages: List<river.Order> = each([], [:open(:weir), :open(:culvert), :shut(:culvert)])
  var played = Diary { ..first_plan_after(29), pending: passages }
  expect invitations(open_game(played)).size == 10
  played.close_year()
  expect invitations(open_game(played)).is_empty()
}

test "the fish and the stories can still be looked at, and the keyboard finds a mussel's dot" {
  tab = open_game(first_plan_after(30))
  tab.focus(css(".mussels li[tabindex='0']", showing: "Yarrow"))
  expect tab.count(css(".dot.pointed[transform='translate(43 56)']")) == 1

  visit(tab, :willow)
  tab.click(role(:tab, "Story"))
  expect trails(tab, ".traced") == ["bass landing willow"]
  tab.click(role(:tab, "Fish"))
  tab.click("Trout")
  expect tab.texts(css(".who b")) == ["Tilda", "Tom", "Tess", "Tobias"]
}
