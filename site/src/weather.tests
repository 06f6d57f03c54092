// A wild river's forecast, and the years that change how the fish travel.
import test_tabs { BrowserTab, css, open_tab }
import ./helpers { open_game, saved_diary, skip_year }
import ./rules/diary { Diary }
import ./rules/saves

with test_tabs

fn forecast(tab: BrowserTab) -> List<Text> { tab.texts(css(".forecast b")) }

fn forecast_years(tab: BrowserTab) -> List<Text> { tab.texts(css(".forecast-year")) }

test "a first visit and an old save are gentle, with no forecast" {
  tab = if each(true, false) { open_tab("/") } else { open_game(saves.won_in_year_11()) }
  expect tab.count(css(".forecast")) == 0
}

test "the keyboard can start either kind of river, or think better of it" {
  before = Diary { seed: 1, past: [[]] }
  tab = open_game(before)
  tab.press_in("New river", "enter")
  tab.press("escape")
  expect tab.count(css("dialog")) == 0 and saved_diary(tab) == before

  for title in ["Wild river", "Gentle river"] {
    expect tab.is_focused("New river")
    tab.press("enter")
    tab.press_in(title, "enter")
    tab.press_in("Start again", "enter")
    expect saved_diary(tab).climate.title == title and saved_diary(tab).past.is_empty()
    expect forecast(tab).size == if title == "Wild river" { 3 } else { 0 }
  }
}

test "thirty wild years come as forecast, and the same again when ten are taken back" {
  set_time_limit(5m)
  tab = open_tab("/")
  tab.click("New river")
  tab.click("Wild river")
  tab.click("Start again")
  expect forecast_years(tab) == ["Year 1", "Year 2", "Year 3"]

  var told = List<List<Text>>()
  for year in 1..=30 {
    if year == 29 { expect forecast_years(tab) == ["Year 29", "Year 30"] }
    told.push(forecast(tab))
    skip_year(tab, year)
  }

  expect tab.count(css(".forecast")) == 0
  years = told.map(shown => shown[0])
  for at, shown in told { expect shown == years[at..min(at + 3, 30)] }
  expect years[..2] == ["Fair", "Fair"]
  for run in years[2..].chunks(7) {
    floods = run.filter(it => it.starts_with("Flood in the "))
    expect floods.size == 2 and floods[0] != floods[1]
    expect run.filter(it => not floods.has(it)).sorted()
      == ["Cold", "Drought", "Fair", "Fair", "Warm"]
  }

  tab.click("Look around")
  for _ in 0..10 { tab.click("Take back last year") }
  tab.reload()
  for year in 21..=30 {
    tab.click(if year % 2 == 0 { "June" } else { "April" })
    expect forecast(tab) == told[year - 1]
    skip_year(tab, year)
  }
}

test "the forecast doesn't move on until the year has been shown" {
  tab = open_game(Diary { seed: 1, climate: :wild })
  tab.click("Run year 1")
  expect forecast_years(tab) == ["Year 1", "Year 2", "Year 3"]
  tab.click("Skip")
  expect forecast_years(tab) == ["Year 2", "Year 3", "Year 4"]
}
