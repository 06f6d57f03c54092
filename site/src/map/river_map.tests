import test_tabs { BrowserTab, becomes_true, css }
import ../helpers { open_game }
import ../layout { are_all_clear, are_clear_of, is_whole }
import ../rules/diary
import ../rules/games { a_year_on, newcomers, river_of }
import ../rules/keeper
import ../rules/saves

with test_tabs

fn expect_promises(tab: BrowserTab, young: fn(Reach) -> Int) {
  for reach in Reach.all {
    count = young(reach)
    badges: List<Text> = if count == 0 { [] } else { ["+{count}"] }
    expect tab.texts(css("[data-reach={reach.name}] .young")) == badges
  }
}

test "between years, the map promises each reach just the young that come next" {
  set_time_limit(120s)
  played = keeper.busy_game(each(1..=3), each(1, 4, 28, 29, 30))
  now = river_of(played)
  next = a_year_on(now)
  expect_promises(open_game(played), reach => newcomers(now, next, reach))
}

test "once a year's rides have all ended, it promises just the young of that year and the last" {
  set_time_limit(120s)
  played = keeper.busy_game(each(1, 2), each(1, 28, 29))
  now = river_of(played)
  next = a_year_on(now)
  later = a_year_on(next)
  rides = next.ledger.bites.count(bite => bite.year == now.year and bite.fish.kind.is_host())

  tab = open_game(played)
  tab.set_frame_rate(4)
  tab.click("Run year {now.year}")
  tab.click("Faster")
  expect rides > 0 and becomes_true(5m, () => tab.count(css(".ridden .trail")) == rides)
  expect_promises(tab, reach => newcomers(now, next, reach) + newcomers(next, later, reach))
}

test "on a phone, the map's names are 12 pixels or more, and cover no other words" {
  set_time_limit(120s)
  tab = open_game(each(saves.won_in_year_11(), keeper.busy_game(1, 20, climate: :wild)))
  for width in [360, 390, 430] {
    tab.resize(width, 740)
    names = tab.bounding_boxes(css(".map .name"))
    months = tab.bounding_boxes(css(".map .month"))
    expect names.size == 13 and not tab.overflows_horizontally(css("html"))
    expect is_whole(tab, css(".map .name"), width)
    expect are_all_clear(names) and are_clear_of(names, months)

    // A line's box is a little taller than its letters.
    expect names.all(name => name.height >= 13.5)
  }
}

test "the ring around a picked reach covers no flood tag" {
  set_time_limit(120s)
  seed = keeper.seeds_with(:flood(each(valley.Stretch.all)))[0]
  tab = open_game(diary.Diary { seed, climate: :wild })
  for width in [360, 600, 800, 1280] {
    tab.resize(width, 740)

    // Every reach has its ring, which only shows once it's picked.
    rings = tab.bounding_boxes(css("[data-reach] .halo"))
    tags = tab.bounding_boxes(css("[data-flood] rect"))
    expect tags.size >= 3 and are_clear_of(tags, rings)
  }
}
