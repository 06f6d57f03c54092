import test_tabs { BrowserTab, becomes_true, css }
import ../helpers { open_sized }
import ../layout { are_all_clear, are_clear_of, is_whole }
import ../rules/calendar { Month }
import ../rules/diary { Diary }
import ../rules/games { first_plan_after }
import ../rules/keeper
import ../rules/valley { Reach }

with test_tabs

// The day that's on show, from 0 for the first of January.
fn day_shown(tab: BrowserTab) -> Int {
  date = tab.texts(css(".date"))[0]
  for day in 0..calendar.days_in_year {
    if calendar.date_text(day) == date { return day }
  }

  panic("that isn't a date")
}

// Runs the year that's being shown on to this day, or a little past it.
fn pause_on(tab: BrowserTab, day: Int) {
  expect becomes_true(2m, () => day_shown(tab) >= day)
  tab.click("Pause")
}

test "paused in September on a narrow phone, the date and the buttons are whole" {
  set_time_limit(120s)
  width = each(320, 360, 390)
  tab = open_sized(Diary { seed: 1, pending: [:schedule(:landing, :september)] }, (width, 740))
  tab.set_frame_rate(10)
  tab.tap("Run year 1")
  pause_on(tab, 250)
  expect tab.texts(css(".date"))[0].ends_with("September")
  for target in [css(".date"), "Resume", "Faster", "Skip"] { expect is_whole(tab, target, width) }
  expect not tab.overflows_horizontally(css("html"))
  tab.tap("Skip")
  expect tab.texts(css(".year")) == ["Year 2 of 30"]
}

// The page doesn't scroll sideways, and each of these parts is on it, uncut and clear of the rest.
fn expect_whole(tab: BrowserTab, parts: Str, width: Int) {
  expect not tab.overflows_horizontally(css("html"))
  expect is_whole(tab, parts, width) and not tab.overflows_horizontally(parts)
  expect are_all_clear(tab.bounding_boxes(parts))
}

test "in any window, the date and the buttons are whole in every month, paused or not" {
  set_time_limit(120s)
  size = layout.any_size()
  tab = open_sized(Diary { seed: 1 }, size)
  tab.set_frame_rate(10)
  tab.click("Run year 1")

  // Late in each month, the date has two digits.
  for day in 50..340 by 30 {
    expect becomes_true(2m, () => day_shown(tab) >= day)
    for button in ["Pause", "Resume"] {
      expect_whole(tab, css(".board :is(.date, button)"), size.0)
      tab.click(button)
    }
  }
}

test "on a phone, the labels of July's rides are whole" {
  set_time_limit(120s)
  width = each(320, 360, 390, 412)
  tab = open_sized(first_plan_after(0), (width, 844))
  tab.click("Iris as mother")
  for year in [1, 2] { helpers.skip_year(tab, year) }
  for target in ["Rest this year", "Go to Willow Pool", "Linnet as mother", "July"] {
    tab.click(target)
  }

  tab.set_frame_rate(4)
  tab.click("Run year 3")
  pause_on(tab, 270)
  expect tab.texts(css(".caption")).sorted()
    == ["Tilda Willow → Willow", "Tobias Willow → Willow", "Tom Willow → Willow"]
  expect_whole(tab, css(".caption"), width)
}

test "whatever its month, a ride's label is whole and covers no fish, during the ride and after" {
  set_time_limit(120s)
  month = each(Month.all)
  var game = keeper.busy_game(1, 20, climate: :wild)
  for reach in Reach.all { game.add(:schedule(reach, month)) }
  tab = open_sized(game, (320, 568))
  tab.set_frame_rate(4)
  tab.click("Run year 21")
  tab.click("Faster")
  for days in [29, 50, 74] {
    pause_on(tab, month.first_day + days)
    for width in [320, 412, 544, 767, 768, 1152] {
      tab.resize(width, 568)
      expect_whole(tab, css(".caption"), width)
      expect not tab.overflows_horizontally(css(".board"))
      fish = tab.bounding_boxes(css(".bar .body"))
      expect are_clear_of(tab.bounding_boxes(css(".caption b")), fish)
    }

    tab.click("Resume")
  }
}
