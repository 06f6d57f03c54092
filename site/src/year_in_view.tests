// What's in view as a year starts.
import test_tabs { BrowserTab, css, wait }
import ./helpers { open_sized }
import ./layout { are_all_clear, lies_in, window_box }
import ./rules/diary { Diary }
import ./rules/games { first_plan_after }
import ./rules/keeper
import ./rules/weather { Climate }

with test_tabs

fn expect_year_in_view(tab: BrowserTab, size: (Int, Int)) {
  bar = tab.bounding_box(css(".top"))
  for target in [css(".map"), "Pause", "Faster", "Skip"] {
    box = tab.bounding_box(target)
    expect lies_in(box, window_box(size)) and not box.overlaps(bar)
  }

  expect lies_in(tab.bounding_box(css(".map")), tab.bounding_box(css(".frame")))
}

test "in a short window, the first year starts with the map and its buttons in view" {
  set_time_limit(120s)
  size = each((844, 390), (667, 375), (1093, 530))
  tab = open_sized(Diary { ..first_plan_after(0), climate: each(Climate.all) }, size)
  tab.click("Run year 1")
  expect_year_in_view(tab, size)
}

test "a year starts with them in view after scrolling down to keep a mussel" {
  set_time_limit(120s)
  size = each((320, 568), (390, 844), (844, 390))
  tab = open_sized(first_plan_after(2), size)
  for target in ["Go to Willow Pool", "Keep Jet"] { tab.tap(target) }
  expect tab.bounding_box(css(".map")).y < 0.0
  tab.tap("Run year 3")
  expect_year_in_view(tab, size)
}

test "in a large window, running a year leaves the map's size and place alone" {
  tab = open_sized(Diary { ..first_plan_after(1), climate: each(Climate.all) }, (1440, 900))
  before = tab.bounding_box(css(".map"))
  tab.click("Run year 2")
  expect tab.bounding_box(css(".map")) == before and before.width > 900.0
}

// This has the most above the map: "See your win", the warning of the last years, and a forecast.
fn crowded_game() -> Diary {
  var played = keeper.play(0, 30, climate: :wild)
  while played.past.size < 27 { played.close_year() }
  played
}

test "in any window, however it's scrolled or zoomed, a year starts in view and can be read" {
  set_time_limit(120s)
  size = layout.any_size()
  tab = open_sized(crowded_game(), size)
  tab.set_frame_rate(4)

  // A name's box is 13.5 pixels tall when its letters are 12.
  readable = min(tab.bounding_box(css("[data-reach=mill] .name")).height, 13.5)
  for (year, scroll) in [(28, 0.0), (29, 5000.0), (30, 150.0)] {
    if year == 28 { tab.click("Zoom in") }
    tab.scroll_by(css(".top"), 0.0, scroll)
    wait(1s)
    run = tab.bounding_box("Run year {year}")
    tab.click("Run year {year}")
    expect_year_in_view(tab, size)

    names = tab.bounding_boxes(css(".map .name"))
    expect names.all(name => name.height >= readable - 0.5) and are_all_clear(names)

    // Otherwise two taps on Run would skip the year, and two on Skip would run the next.
    expect not tab.bounding_box("Skip").overlaps(run)
    tab.click("Skip")
    expect not tab.bounding_box(css(".notice")).overlaps(tab.bounding_box(css(".top")))
    expect lies_in(tab.bounding_box(css(".tally")), window_box(size))
  }
}
