// What's in view as a year starts.
import test_tabs { BrowserTab, css }
import ./helpers { first_plan_after, lies_in, open_sized, window_box }
import ./rules/diary { Diary }
import ./rules/weather { Climate }

with test_tabs

fn expect_year_in_view(tab: BrowserTab, size: (Int, Int)) {
  bar = tab.bounding_box(css(".top"))
  for target in [css(".map"), "Pause", "Faster", "Skip"] {
    box = tab.bounding_box(target)
    expect lies_in(box, window_box(size)) and not box.overlaps(bar)
  }

  expect lies_in(tab.bounding_box(css(".map")), tab.bounding_box(css(".frame")))
}

test "in a short window, the first year starts with the map and its buttons in view" {
  set_time_limit(120s)
  size = each((844, 390), (667, 375), (1093, 530))
  tab = open_sized(Diary { ..first_plan_after(0), climate: each(Climate.all) }, size)
  tab.click("Run year 1")
  expect_year_in_view(tab, size)
}

test "a year starts with them in view after scrolling down to keep a mussel" {
  set_time_limit(120s)
  size = each((320, 568), (390, 844), (844, 390))
  tab = open_sized(first_plan_after(2), size)
  for target in ["Go to Willow Pool", "Keep Jet"] { tab.tap(target) }
  expect tab.bounding_box(css(".map")).y < 0.0
  tab.tap("Run year 3")
  expect_year_in_view(tab, size)
}

test "in a large window, running a year leaves the map's size and place alone" {
  tab = open_sized(Diary { ..first_plan_after(1), climate: each(Climate.all) }, (1440, 900))
  before = tab.bounding_box(css(".map"))
  tab.click("Run year 2")
  expect tab.bounding_box(css(".map")) == before and before.width > 900.0
}
