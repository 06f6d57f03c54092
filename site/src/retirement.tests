// A retired keeper can look at everything, and change nothing.
import test_tabs { BrowserTab, css, role }
import ./helpers { first_plan_after, open_game, saved_diary, skip_year, trails }
import ./rules/diary { Diary }
import ./rules/river

with test_tabs

fn click_if_offered(tab: BrowserTab, target: Str) {
  if tab.count(target) > 0 and tab.is_enabled(target) { tab.click(target) }
}

test "a retired keeper can't pick a month or a mother, or build a passage" {
  tab = open_game(first_plan_after(29))
  skip_year(tab, 30)
  tab.click("Look around")
  expect tab.texts(css(".grants")) == ["33 grants"]

  click_if_offered(tab, role(:button, "June"))
  tab.click(css("[data-slot='bass june']"))
  click_if_offered(tab, role(:button, "Iris as mother"))
  tab.press_in("Mill Weir, shut", "enter")
  click_if_offered(tab, role(:button, "Build it for 3 grants"))
  expect saved_diary(tab) == first_plan_after(30) and tab.texts(css(".grants")) == ["33 grants"]
}

test "taking back year 30 asks nothing, and lets the keeper give orders again" {
  tab = open_game(first_plan_after(30))
  tab.click(css("[data-slot='bass june']"))
  tab.click("Take back last year")
  expect tab.count(css("dialog")) == 0 and tab.texts(css(".grants")) == ["32 grants"]

  tab.click("June")
  tab.click("Iris as mother")
  tab.click("Mill Weir, shut")
  tab.click("Build it for 3 grants")
  expect tab.texts(css(".grants")) == ["29 grants"]
  expect saved_diary(tab).pending
    == [:schedule(:landing, :june), :choose(:landing, :mother, 7), :open(:weir)]
}

test "orders that were saved after retirement are still carried out" {
  late: List<river.Order> = [
    :schedule(:landing, :june), :choose(:landing, :mother, 7), :open(:weir),
  ]
  tab = open_game(Diary { ..first_plan_after(30), pending: late })
  expect tab.texts(css("[data-reach=landing] .month")) == ["Jun"] and tab.is_visible("Mother: Iris")
  expect tab.texts(css(".grants")) == ["30 grants"] and tab.is_visible("Mill Weir, open")
}
