import test_tabs { BrowserTab, css, wait }
import ../helpers { open_game, open_sized, skip_year }
import ../layout { lies_in }
import ../rules/diary { Diary }
import ../rules/games { first_plan_after }
import ../rules/keeper
import ../rules/saves

with test_tabs

test "the year that settles the last headwater ends the game, once" {
  set_time_limit(120s)
  var played = keeper.play(1, calendar.last_year)
  years = copy played.past.size
  played.reopen_year()
  tab = open_game(played)
  expect tab.count(css(".goals .settled")) < 3

  skip_year(tab, years)
  expect tab.count(css(".goals .settled")) == 3
  expect tab.texts(css(".result"))
    == ["You did it by year {years + 1}, which makes you a {rank(:gentle, years + 1)}."]
  expect tab.texts(css(".when")).any(line => line.starts_with("Year {years + 1}, "))
  expect tab.texts(css(".totals"))[0].ends_with("has {helpers.beds_on_map(tab).size} beds.")

  tab.click("Keep tending")
  skip_year(tab, years + 1)
  expect tab.count(css("dialog")) == 0
}

test "each year has its rank: up to 11, 12 to 15, 16 to 21, and later" {
  ranks = List.filled(11, "Pearl of the Valley")
    + List.filled(4, "Master of Ferries")
    + List.filled(6, "Seasoned Keeper")
    + List.filled(10, "Patient Keeper")
  for year in 1..=31 { expect rank(:gentle, year) == ranks[year - 1] }
}

test "a wild river's ranks allow two more years: up to 13, 14 to 17, 18 to 23, and later" {
  ranks = List.filled(13, "Pearl of the Valley")
    + List.filled(4, "Master of Ferries")
    + List.filled(6, "Seasoned Keeper")
    + List.filled(8, "Patient Keeper")
  for year in 1..=31 { expect rank(:wild, year) == ranks[year - 1] }
}

test "a wild river's ending says that it was wild, and gives a wild river's rank" {
  set_time_limit(120s)
  played = keeper.play(0, 30, climate: :wild)
  tab = open_game(played)
  tab.click("See your win")
  expect tab.texts(css(".result"))
    == ["You did it by year 17, which makes you a Master of Ferries."]
  expect tab.texts(css(".climate")) == ["This was a wild river, with droughts and floods."]
}

test "a keeper who retires without a win is told that the river was wild, just if it was" {
  climate = each(Climate.gentle, Climate.wild)
  tab = open_game(Diary { seed: 1, climate, past: List.filled(30, List<river.Order>()) })
  tab.click("How it ended")
  expect tab.has_text(css("dialog"), "wild river") == (climate == :wild)
}

test "a saved game that was won by year 11 makes a Pearl of the Valley" {
  tab = open_game(saves.won_in_year_11())
  expect tab.texts(css(".year")) == ["Year 11 of 30"]
  tab.click("See your win")
  expect tab.texts(css(".result"))
    == ["You did it by year 11, which makes you a Pearl of the Valley."]
  expect tab.texts(css(".ending h3")) == ["Fern Spring", "Otter Tarn", "Snow Well"]
  expect tab.texts(css(".when"))
    == ["Year 11, after 5 rides", "Year 11, after 3 rides", "Year 9, after 3 rides"]
}

test "the ending gives the rank of the winning year, and keeps it until retirement" {
  set_time_limit(120s)
  (year, title) = each(
    (12, "Master of Ferries"),
    (15, "Master of Ferries"),
    (16, "Seasoned Keeper"),
    (21, "Seasoned Keeper"),
    (22, "Patient Keeper"),
    (30, "Patient Keeper"),
  )

  var played = keeper.winning_in(year)
  while played.past.size < 30 { played.close_year() }
  tab = open_game(played)
  tab.click("How it ended")
  expect tab.texts(css(".result")) == ["You did it by year {year}, which makes you a {title}."]
}

test "the ending counts and shows just the settled headwaters, whichever they are" {
  set_time_limit(120s)
  choice = each(0..8)
  headwaters = [Reach.fern, :tarn, :source]
  goals = [0, 1, 2].filter(at => (choice >> at) % 2 == 1).map(at => headwaters[at])
  var played = keeper.play(2, 30, goals: goals)
  while played.past.size < 30 { played.close_year() }
  tab = open_game(played)
  expect tab.texts(css(".goals .settled")) == goals.map(goal => Text(goal.title))

  tab.click("How it ended")
  expect tab.texts(css(".ending h3")) == ["Fern Spring", "Otter Tarn", "Snow Well"]
  expect tab.texts(css(".when")).map(line => line != "Still waiting")
    == headwaters.map(reach => goals.has(reach))
  if goals.size == 3 {
    expect tab.texts(css(".ending h2")) == ["Every headwater has mussels"]
  } else {
    expect tab.texts(css(".result"))
      == ["In 30 years, mussels reached {goals.size} of the 3 headwaters."]
  }
}

test "after thirty years the keeper retires, and can start again" {
  past = List.filled(29, List<river.Order>())
  tab = open_game(Diary {
    seed: 1,
    past,
    pending: [:choose(:mouth, :mother, 2), :schedule(:mouth, :may)],
  })

  skip_year(tab, 30)
  expect tab.texts(css(".result")) == ["In 30 years, mussels reached 0 of the 3 headwaters."]

  // One bass and two carp bit, and only the bass gave a ride.
  expect tab.texts(css(".totals")) == ["The fish gave 1 ride, and the river has 3 beds."]

  tab.click("Look around")
  expect tab.texts(css(".year")) == ["Retired"]
  tab.click("How it ended")
  tab.click("Start a new river")
  tab.click("Gentle river")
  tab.click("Start again")
  expect tab.texts(css(".year")) == ["Year 1 of 30"] and tab.count(css("dialog")) == 0
}

test "an ending that another tab took back doesn't come up again before its year has been shown" {
  first = open_game(Diary { seed: 1, past: List.filled(30, List<river.Order>()) })
  first.click("How it ended")
  test_tabs.open_tab("/").click("Take back last year")
  first.click("Run year 30")
  expect first.count(css("dialog")) == 0
  first.click("Skip")
  expect first.is_visible("The keeper retires")
}

fn expect_news_in_view(tab: BrowserTab, news: [Str]) {
  wait(1s)
  expect tab.texts(css(".ending :is(h2, .result)")).join(" / ") == news.join(" / ")
  ending = tab.bounding_box(css(".ending"))
  expect tab.bounding_boxes(css(".ending :is(h2, .result)")).all(line => lies_in(line, ending))
}

test "on a phone held sideways, a win opens with its headline and rank in view, each time" {
  set_time_limit(120s)
  news = [
    "Every headwater has mussels",
    "You did it by year 14, which makes you a Master of Ferries.",
  ]
  var played = saves.won_game()
  played.reopen_year()
  tab = open_sized(played, each((844, 390), (667, 375)))
  skip_year(tab, 13)
  expect_news_in_view(tab, news)
  for target in ["Keep tending", "See your win"] { tab.tap(target) }
  expect_news_in_view(tab, news)
}

test "on a phone held sideways, retirement opens with its headline and result in view, each time" {
  set_time_limit(120s)
  news = ["The keeper retires", "In 30 years, mussels reached 0 of the 3 headwaters."]
  tab = open_sized(first_plan_after(29), (667, 375))
  skip_year(tab, 30)
  expect_news_in_view(tab, news)
  for target in ["Look around", "How it ended"] { tab.tap(target) }
  expect_news_in_view(tab, news)
}
