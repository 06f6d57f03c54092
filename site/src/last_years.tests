// The end of the keeper's thirty years.
import test_tabs { BrowserTab, becomes_true, css, role }
import ./helpers { open_game, skip_year, trails, visit }
import ./rules/diary { Diary }
import ./rules/games { first_plan_after }
import ./rules/saves
import ./rules/river
import ./rules/keeper
import ./rules/valley

with test_tabs

const last_chance = "This is the last year whose rides can grow."
const too_late = "Rides this year come too late to grow."

test "years 29 and 30 each have their warning, until their showing is over" {
  tab = open_game(first_plan_after(27))
  warnings: List<List<Text>> = [[], [last_chance], [too_late]]
  for at, warning in warnings {
    expect tab.texts(css(".deadline")) == warning
    tab.click("Run year {28 + at}")
    expect tab.texts(css(".deadline")) == warning
    tab.click("Skip")
  }

  expect tab.count(css(".deadline")) == 0
}

test "year 30's advice doesn't point to a lure whose rides can't grow" {
  tab = open_game(saves.too_late())
  expect not tab.has_text(css(".advice"), "Wren III")
  expect tab.texts(css(".year")) == ["Year 30 of 30"] and tab.is_visible(too_late)
}

test "year 30's rides happen and are counted, but aren't shown as young to come" {
  tab = open_game(saves.too_late())
  tab.set_frame_rate(4)
  tab.click("Run year 30")
  expect becomes_true(60s, () => trails(tab, ".ridden").size == 3)
  expect trails(tab, ".ridden") == List.filled(3, Text("darter cress fern"))
  expect tab.count(css("[data-reach=fern] .young")) == 0

  tab.click("Skip")
  expect tab.texts(css(".result")) == ["In 30 years, mussels reached 2 of the 3 headwaters."]
  tab.click("Look around")
  expect tab.count(css(".map .young")) == 0 and tab.texts(css(".tally")) == ["Last year: 3 rides"]
  tab.click("Goal: Fern Spring")
  expect tab.texts(css(".too-late")) == ["3 rides came too late to grow"]
  expect tab.count(css(".growing")) == 0

  tab.click("Logbook")
  rides = tab.texts(css("dialog tbody tr")).filter(row => row.starts_with("Year 30, "))
  expect rides.size == 3 and rides.all(row => row.ends_with("Cress Riffle Ride Fern Spring"))
  for name in ["Dot", "Dilly", "Dash"] {
    expect rides.any(row => row.contains("{name} the darter"))
  }
}

test "a bed is told of the one ride that came to it too late" {
  // One bass takes larvae to Heron Bend, and two carp waste theirs.
  tab = open_game(Diary {
    seed: 1,
    past: List.filled(29, List<river.Order>())
      + [[:choose(:mouth, :mother, 2), :schedule(:mouth, :may)]],
  })

  tab.click("Heron Bend, 4 mussels")
  expect tab.texts(css(".too-late")) == ["1 ride came too late to grow"]
  tab.click("Reed Mouth, 4 mussels")
  expect tab.count(css(".too-late")) == 0
}

test "year 29's rides win the game as the keeper retires" {
  tab = open_game(saves.just_in_time())
  expect tab.texts(css("[data-reach=fern] .young")) == ["+9"]
  skip_year(tab, 30)
  expect tab.texts(css(".result"))
    == ["You did it as you retired, which makes you a Patient Keeper."]
  expect tab.texts(css(".when"))
    == ["At retirement, after 5 rides", "Year 29, after 3 rides", "Year 27, after 3 rides"]
  expect tab.count(css(".map .young")) == 0
}

// Each number that follows the word "year" on the screen.
fn years_named(tab: BrowserTab) -> List<Int> {
  words = tab.screen().lower_ascii().replace("\n", " ").split_text("year ").list()
  words[1..].filter_map(rest => rest.first_bytes(2).trim().to_int())
}

test "whatever a retired keeper looks at, it names no year after the thirtieth" {
  set_time_limit(120s)
  var played = each(keeper.winning_in(31), saves.just_in_time(), keeper.busy_game(1, 29))
  played.close_year()
  tab = open_game(played)
  var years = List<Int>()
  for page in ["Fish", "Story", "Bed"] {
    tab.press_in(role(:tab, page), "enter")
    for goal in valley.headwaters {
      visit(tab, goal)
      years += years_named(tab)
    }
  }

  for button in ["How it ended", "Logbook"] {
    tab.click(button)
    years += years_named(tab)
    tab.press("escape")
  }

  expect years.max() == 30
}

test "the advice tells of the last year, and then it and the timetable say that it's over" {
  tab = open_game(first_plan_after(29))
  expect tab.texts(css(".advice")) == ["This is your last year as keeper."]
  skip_year(tab, 30)
  tab.click("Look around")
  expect tab.texts(css(".advice")) == ["Your 30 years as keeper are over."]
  expect tab.texts(css(".timetable .hint"))
    == ["The fish keep to this timetable, though you’ve put out your last lure."]
}
