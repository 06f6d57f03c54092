// A wild river's forecast, and the years that change how the fish travel.
import test_tabs { BrowserTab, becomes_true, css, open_tab }
import ./helpers { fish_across, open_game, saved_diary, skip_year, trails }
import ./rules/diary { Diary }
import ./rules/games { rest_landing, third_year }
import ./rules/saves
import ./rules/weather { Weather }

with test_tabs

fn forecast(tab: BrowserTab) -> List<Text> { tab.texts(css(".forecast b")) }

fn forecast_years(tab: BrowserTab) -> List<Text> { tab.texts(css(".forecast-year")) }

test "a first visit and an old save are gentle, with no forecast" {
  tab = if each(true, false) { open_tab("/") } else { open_game(saves.won_in_year_11()) }
  expect tab.count(css(".forecast")) == 0
}

test "the keyboard can start either kind of river, or think better of it" {
  before = Diary { seed: 1, past: [[]] }
  tab = open_game(before)
  tab.press_in("New river", "enter")
  tab.press("escape")
  expect tab.count(css("dialog")) == 0 and saved_diary(tab) == before

  for title in ["Wild river", "Gentle river"] {
    expect tab.is_focused("New river")
    tab.press("enter")
    tab.press_in(title, "enter")
    tab.press_in("Start again", "enter")
    expect saved_diary(tab).climate.title == title and saved_diary(tab).past.is_empty()
    expect forecast(tab).size == if title == "Wild river" { 3 } else { 0 }
  }
}

test "thirty wild years come as forecast, and the same again when ten are taken back" {
  set_time_limit(5m)
  tab = open_tab("/")
  tab.click("New river")
  tab.click("Wild river")
  tab.click("Start again")
  expect forecast_years(tab) == ["Year 1", "Year 2", "Year 3"]

  var told = List<List<Text>>()
  for year in 1..=30 {
    if year == 29 { expect forecast_years(tab) == ["Year 29", "Year 30"] }
    told.push(forecast(tab))
    skip_year(tab, year)
  }

  expect tab.count(css(".forecast")) == 0
  years = told.map(shown => shown[0])
  for at, shown in told { expect shown == years[at..min(at + 3, 30)] }
  expect years[..2] == ["Fair", "Fair"]
  for run in years[2..].chunks(7) {
    floods = run.filter(it => it.starts_with("Flood in the "))
    expect floods.size == 2 and floods[0] != floods[1]
    expect run.filter(it => not floods.has(it)).sorted()
      == ["Cold", "Drought", "Fair", "Fair", "Warm"]
  }

  tab.click("Look around")
  for _ in 0..10 { tab.click("Take back last year") }
  tab.reload()
  for year in 21..=30 {
    tab.click(if year % 2 == 0 { "June" } else { "April" })
    expect forecast(tab) == told[year - 1]
    skip_year(tab, year)
  }
}

test "the forecast doesn't move on until the year has been shown" {
  tab = open_game(Diary { seed: 1, climate: :wild })
  tab.click("Run year 1")
  expect forecast_years(tab) == ["Year 1", "Year 2", "Year 3"]
  tab.click("Skip")
  expect forecast_years(tab) == ["Year 2", "Year 3", "Year 4"]
}

test "the bass pass Old Landing earlier in a warm year, and later in a cold one" {
  (third, tickets) = each(
    (Weather.fair, ["", "5 ↑ Willow", "5 ↑ Willow", ""]),
    (Weather.flood(:lowlands), ["", "5 ↑ Willow", "5 ↑ Willow", ""]),
    (Weather.warm, ["1 ↑ Willow", "6 ↑ Willow", "1 ↑ Willow", ""]),
    (Weather.cold, ["", "1 ↑ Willow", "6 ↑ Willow", "1 ↑ Willow"]),
  )

  tab = open_game(third_year(third, rest_landing, []))
  bass = tab.texts(css("[data-slot^='bass ']"))
  expect bass.join("|") == "{tickets.join("|")}|||"
  expect tab.texts(css("[data-slot='walleye august']")) == ["↓ Mouth"]
}

test "a June lure at Old Landing has a ride planned, advised and given just in a cold year" {
  third = each(Weather.fair, Weather.cold)
  is_cold = third == :cold
  tab = open_game(third_year(third, rest_landing, [], pending: [:schedule(:landing, :june)]))
  expect (trails(tab, ".planned") == ["bass landing willow"]) == is_cold
  expect tab.has_text(css(".advice"), "No host will bite") != is_cold
  skip_year(tab, 3)
  expect tab.texts(css(".tally")) == ["Last year: {if is_cold { "1 ride" } else { "0 rides" }}"]
}

test "the Fish tab says when a kind leaves this year" {
  (third, month, note) = each(
    (Weather.fair, "April", ""),
    (Weather.warm, "April", "This year is warm, so it sets out 15 days early."),
    (Weather.cold, "May", "This year is cold, so it sets out 15 days late."),
  )

  tab = open_game(third_year(third, rest_landing, []))
  tab.click("Fish")
  expect tab.has_text(css(".habits"), "in {month} for The Forks, and is home in November.")
  expect tab.texts(css(".weather-note")).join("") == note
}

test "the forecast and the help say how far a warm or a cold year moves the fish" {
  (third, effect) =
    each((Weather.warm, "Fish set out 15 days early"), (Weather.cold, "Fish set out 15 days late"))

  tab = open_game(third_year(third, [], []))
  expect tab.texts(css(".forecast small"))[0] == effect
  tab.click("How to play")
  expect tab.has_text(
    css("dialog"),
    "Fish set out 15 days early if it’s warm, and 15 late if it’s cold.",
  )
}

test "the fish on the map set out with the weather" {
  set_time_limit(120s)

  // As May begins, Bonnie is at Reed Mouth, Old Landing or Heron Bend, which are this far across.
  (third, pool) = each((Weather.cold, 92), (Weather.fair, 208), (Weather.warm, 330))
  tab = open_game(third_year(third, rest_landing, []))
  tab.set_frame_rate(20)
  tab.click("Run year 3")
  expect becomes_true(20s, () => tab.texts(css(".date"))[0].ends_with("May"))
  expect (fish_across(tab, :bonnie) - pool).abs() < 45
}

test "the help explains the weather, and names each stretch's reaches" {
  tab = open_tab("/")
  tab.click("How to play")
  for topic in ["Warm or cold.", "Drought.", "Flood.", "Boulders."] { expect tab.is_visible(topic) }
  expect tab.texts(css(".stretches li")) == [
    "The Lowlands: Reed Mouth, Old Landing, Heron Bend",
    "The Brook: Alder Brook, Cress Riffle, Fern Spring",
    "The Millstream: Willow Pool, Mill Pond, The Forks",
    "The Hills: Long Glide, Otter Tarn, Slate Gorge, Snow Well",
  ]
}
