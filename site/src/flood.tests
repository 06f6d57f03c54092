// Floods, and the boulders that shelter a reach from them.
import test_tabs { BrowserTab, becomes_true, css }
import ./helpers { grants, mussels_at, open_game, plus, skip_year, trails, visit }
import ./rules/diary { Diary }
import ./rules/games { first_plan, first_plan_after, rest_landing, third_year }
import ./rules/keeper
import ./rules/river { Order }
import ./rules/saves
import ./rules/valley { Reach }
import ./rules/weather

with test_tabs

const boulders = "Put boulders for 1 grant"

fn marked(tab: BrowserTab, mark: Str) -> List<Reach> {
  Reach.all.filter(reach => tab.count(css("[data-{mark}={reach.name}]")) > 0)
}

test "a flood leaves a bed its two parents, and takes the young that were at risk" {
  tab = open_game(third_year(:flood(:millstream), [], []))
  before = mussels_at(tab, :willow)
  expect grants(tab) == "5 grants" and before.size == 9 and plus(tab, :willow) == ""
  expect tab.texts(css(".at-risk")) == ["9 young at risk"] and tab.count(css(".growing")) == 0
  expect tab.texts(css(".advice")) == [
    "This year’s flood will take 9 young at Willow Pool. Boulders would shelter them, for 1 grant a reach.",
  ]

  visit(tab, :landing)
  tab.click("Rest this year")
  skip_year(tab, 3)
  expect mussels_at(tab, :willow) == before[..2] and grants(tab) == "6 grants"
  expect tab.texts(css(".tally")) == ["Last year: 0 rides, flood took 7 mussels and 9 young"]

  tab.click("Logbook")
  rows = tab.texts(css("dialog tbody tr"))
  expect rows[0]
    == "Year 3, 11 December Willow Pool Flood 7 mussels and 9 young. Grown: {before[2..].join(", ")}"
  expect rows.count(row => row.ends_with("Old Landing Ride Willow Pool")) == 6
}

test "the flood is seen at the end of its year's showing, and not in the next year's" {
  set_time_limit(120s)
  tab = open_game(third_year(:flood(:millstream), [], []))
  tab.set_frame_rate(4)
  tab.click("Run year 3")
  tab.click("Faster")
  expect marked(tab, "surge").is_empty()
  expect becomes_true(60s, () => tab.count(css(".surge")) == 1)
  expect marked(tab, "surge") == [:willow, :mill, :forks]
    and tab.texts(css(".date")) == ["11 December"]

  // This year's rides have ended there too.
  young = 9 + 3 * trails(tab, ".ridden").size
  expect young > 9 and plus(tab, :willow) == ""
  expect tab.texts(css(".advice"))
    == ["A flood sweeps the Millstream, and takes 7 mussels and {young} young."]
  expect tab.texts(css(".flood p"))[0]
    .starts_with("Willow Pool loses 7 mussels and {young} young. Grown: ")

  expect becomes_true(60s, () => tab.is_visible("Run year 4"))
  expect tab.count(css(".surge")) == 0
  tab.click("Run year 4")
  expect tab.count(css(".surge, .flood")) == 0
}

test "boulders shelter a bed and its young at once" {
  tab = open_game(third_year(:flood(:millstream), [], [], pending: rest_landing))
  tab.click("Go to Willow Pool")
  expect tab.has_text(css(".shelter"), "In the Millstream. A flood will hit in year 3.")
  expect tab.is_visible("Willow Pool, 9 mussels, flood in year 3")
  tab.press_in(boulders, "enter")
  expect grants(tab) == "4 grants" and plus(tab, :willow) == "+9"
  expect not tab.screen().contains("at risk") and not tab.has_text(css(".advice"), "flood")
  expect tab.texts(css(".growing")) == ["9 young next year"] and not tab.is_visible(boulders)
  expect marked(tab, "boulders") == [:willow] and tab.is_visible("Willow Pool, 9 mussels, boulders")
  expect tab.is_focused(css("#shelter"))

  skip_year(tab, 3)
  expect mussels_at(tab, :willow).size == 12 and grants(tab) == "5 grants"
  expect tab.texts(css(".tally")) == ["Last year: 0 rides"]
  tab.click("Logbook")
  expect tab.texts(css("dialog tbody tr"))[0] == "Year 3, 11 December The Millstream Flood Nothing"
}

test "rides that next year's flood would take are never promised, and start no bed unless sheltered" {
  set_time_limit(120s)
  is_sheltered = each(false, true)
  var played = third_year(:flood(:millstream), rest_landing, first_plan)
  played.reopen_year()
  tab = open_game(played)
  tab.set_frame_rate(4)
  always(
    () => plus(tab, :willow) == "",
    () => {
      tab.click("Run year 2")
      tab.click("Faster")
      expect becomes_true(60s, () => trails(tab, ".ridden").size == 3)
      expect trails(tab, ".ridden") == List.filled(3, Text("bass landing willow"))
      expect becomes_true(60s, () => tab.is_visible("Run year 3"))
    },
  )

  tab.click("Rest this year")
  visit(tab, :willow)
  expect tab.texts(css(".at-risk")) == ["9 young at risk"]
  if is_sheltered { tab.click(boulders) }
  skip_year(tab, 3)
  expect mussels_at(tab, :willow).size == if is_sheltered { 9 } else { 0 }
  expect grants(tab) == "5 grants" and plus(tab, :willow) == ""
}

test "a flood spares the parents as they're chosen that year, and taking it back restores the rest" {
  tab = open_game(third_year(:flood(:lowlands), rest_landing, []))
  tab.click("Iris as mother")
  visit(tab, :mouth)
  tab.click(boulders)
  skip_year(tab, 3)
  expect mussels_at(tab, :mouth).size == 4 and mussels_at(tab, :heron).size == 2
  expect mussels_at(tab, :landing) == ["Olive", "Iris"]
  expect tab.texts(css(".tally")) == ["Last year: 0 rides, flood took 4 mussels"]
  tab.click("Logbook")
  expect tab.texts(css("dialog tbody td:nth-child(4)")) == ["Old Landing", "Heron Bend"]
  expect tab.texts(css("dialog .taken"))[0] == "2 mussels. Grown: Cinder, Yarrow"
  tab.click("Close")

  tab.click("Take back last year")
  for reach in [Reach.mouth, :landing, :heron] { expect mussels_at(tab, reach).size == 4 }
}

test "the map marks just the unsheltered reaches of the floods in the forecast" {
  seed = keeper.seeds_with(:flood(:hills))[0]
  tab = open_game(Diary { seed, climate: :wild })
  expect marked(tab, "flood") == [:glide, :tarn, :gorge, :source]
  expect tab.texts(css("[data-flood]")) == List.filled(4, Text("yr 3"))

  // There are two grants, and a reach needs no bed.
  for reach in [Reach.tarn, :fern] {
    visit(tab, reach)
    tab.click(boulders)
  }

  expect marked(tab, "flood") == [:glide, :gorge, :source]
  expect marked(tab, "boulders") == [:fern, :tarn]
  visit(tab, :source)
  expect grants(tab) == "0 grants" and tab.is_disabled(boulders)
}

test "the map gives away no flood that's beyond the forecast" {
  seed = each(1..=3)
  years = weather.almanac(seed, :wild)
  tab = open_game(Diary { seed, climate: :wild })
  for year in 1..=9 {
    told = years[year - 1..year + 2]
    expect marked(tab, "flood") == Reach.all.filter(it => told.has(:flood(valley.stretch_of(it))))
    skip_year(tab, year)
  }
}

test "neither a gentle river nor a retired keeper is offered boulders or a pump" {
  retired = Diary {
    seed: 1,
    climate: :wild,
    past: List.filled(30, [Order.open(:weir), :shelter(:mill)]),
  }

  tab = open_game(each(saves.won_in_year_11(), retired))
  for reach in Reach.all {
    visit(tab, reach)
    expect not tab.is_visible(boulders)
  }

  expect marked(tab, "flood").is_empty() and tab.count(css(".flow-tag")) == 0
  tab.press_in("Mill Weir, open", "enter")
  expect not tab.screen().contains("ump")
}

test "in year 30 the advice warns of young at risk, and boulders still save them" {
  seed = List.filled_by(300, it => it).first_where(it => {
    weather.almanac(it, :wild)[28..] == [:fair, :flood(:millstream)]
  }) else panic("no such river")

  tab = open_game(Diary {
    seed,
    climate: :wild,
    past: List.filled(28, List<Order>()) + [first_plan],
  })

  expect tab.texts(css(".advice"))[0]
    .starts_with("This year’s flood will take 9 young at Willow Pool.")
  tab.click("Go to Willow Pool")
  tab.click(boulders)
  skip_year(tab, 30)
  tab.click("Look around")
  expect mussels_at(tab, :willow).size == 9
}

// On this river, the Hills flood in years 9 and 10.
fn hills_flood_twice(years: Int) -> Diary {
  Diary { ..first_plan_after(years), seed: 61, climate: :wild }
}

test "a reach's panel names each flood in the forecast, and its tag on the map names the first" {
  tab = open_game(hills_flood_twice(7))
  visit(tab, :tarn)
  expect tab.texts(css("#shelter")) == ["In the Hills. A flood will hit in year 9 and year 10."]
  expect tab.texts(css("[data-flood=tarn]")) == ["yr 9"]
  tab.click(boulders)
  expect tab.texts(css("#shelter")) == ["In the Hills. Boulders shelter it from every flood."]
  visit(tab, :fern)
  expect tab.texts(css("#shelter")) == ["In the Brook. No flood is forecast here."]
}

test "a flood that takes nothing says so, in the advice and in place of the close-up" {
  set_time_limit(120s)
  tab = open_game(hills_flood_twice(8))
  tab.set_frame_rate(4)
  tab.click("Run year 9")
  expect tab.count(css(".scene")) == 1
  expect becomes_true(60s, () => tab.count(css(".surge")) == 1)
  expect tab.texts(css(".advice")) == ["A flood sweeps the Hills, and takes nothing."]
  expect tab.texts(css(".flood > *")) == ["Flood in the Hills", "It takes nothing."]
  expect tab.count(css(".scene")) == 0
}
