import test_tabs { css }
import ../helpers { mussels, open_game, plus, visit }
import ../rules/diary { Diary }
import ../rules/games { a_year_on, first_plan_after, newcomers, river_of }
import ../rules/keeper
import ../rules/calendar

with test_tabs

test "an empty reach says which fish can settle it, and what stops them" {
  tab = open_game(Diary { seed: 1, past: [[]], pending: [:open(:weir)] })
  tab.click("Goal: Otter Tarn")
  expect tab.texts(css(".hosts h3")) == ["Walleye"]
  expect tab.texts(css(".hosts p")) == ["Likes a lazy crayfish. Needs a passage at Iron Sluice."]
  tab.click("The Forks, no bed")
  expect tab.texts(css(".hosts h3")) == ["Bass", "Walleye", "Trout"]
  expect tab.texts(css(".hosts p")).all(line => line.ends_with("The way is open."))
}

test "the young that are promised for next year are the ones that come" {
  tab = open_game(Diary {
    seed: 1,
    past: [[:schedule(:landing, :may)]],
    pending: [:schedule(:landing, none)],
  })

  tab.click("Willow Pool, no bed")
  expect tab.texts(css(".growing")) == ["9 young next year"]
  helpers.skip_year(tab, 2)
  expect tab.count(css(".mussels li")) == 9 and tab.count(css(".growing")) == 0
}

test "a bed isn't promised more young than it has room for" {
  tab = open_game(Diary { seed: 1, past: [[:schedule(:landing, :may), :schedule(:heron, :may)]] })
  tab.click("Willow Pool, no bed")
  expect tab.texts(css(".growing")) == ["12 young next year, and no room for 6 more"]
  helpers.skip_year(tab, 2)

  // From now on, two of its twelve places are the parents'.
  expect tab.count(css(".mussels li")) == 12
  expect tab.texts(css(".growing")) == ["10 young next year, and no room for 8 more"]
}

test "a kept mussel leaves room for one young fewer, unless it's a parent, and a whole bed for none" {
  // Willow Pool is full, its oldest two are the parents, and eighteen young are growing there.
  (kept_count, promise, badge) = each(
    (2, "10 young next year, and no room for 8 more", "+10"),
    (3, "9 young next year, and no room for 9 more", "+9"),
    (11, "1 young next year, and no room for 17 more", "+1"),
    (12, "No room for any of next year’s 18 young", ""),
  )

  past: List<List<river.Order>> = [[:schedule(:landing, :may), :schedule(:heron, :may)], []]
  residents = river_of(Diary { seed: 1, past }).beds.get(:willow)?.mussels else panic("no bed")
  pending = residents[..kept_count].map(one => river.Order.keep(:willow, one.id))
  tab = open_game(Diary { seed: 1, past, pending })
  tab.click("Willow Pool, 12 mussels")
  before = mussels(tab)
  expect tab.texts(css(".growing")) == [promise]
  expect plus(tab, :willow) == badge
  helpers.skip_year(tab, 3)
  after = mussels(tab)
  expect after.size == 12 and after.filter(name => before.has(name)) == before[..kept_count]
}

test "in a busy game too, every reach gets just the young that it was promised" {
  set_time_limit(5m)
  played = keeper.busy_game(each(1..=4), each(1, 4, 9, 29, 30))
  now = river_of(played)
  next = a_year_on(now)
  tab = open_game(played)
  for reach in Reach.all {
    visit(tab, reach)
    promised = tab.texts(css(".growing")).first()?.cut(' ').0.to_int() else 0
    expect promised == newcomers(now, next, reach)
  }
}

test "the trout isn't offered as a ferry to Willow Pool, which it only gets back to in December" {
  tab = open_game(Diary { seed: 1 })
  tab.click("Willow Pool, no bed")
  expect tab.texts(css(".hosts h3")) == ["Bass", "Walleye"]
}

fn can_bring_larvae(kind: Kind, reach: Reach) -> Bool {
  ride_days = kind.ride_days else return false
  days = calendar.Month.all.flat_map(month => month.days())
  waters = travels.Waters { open: Barrier.all }
  kind.fish().any(one => {
    days.any(day => {
      travels.place(one, day, waters) != reach
        and travels.place(one, day + ride_days, waters) == reach
    })
  })
}

test "every empty reach lists just the fish that can bring larvae there from elsewhere" {
  tab = open_game(Diary { seed: 1 })
  for reach in Reach.all.filter(reach => not river.River(1).beds.has(reach)) {
    tab.click("{reach.title}, no bed")
    ferries = Kind.all.filter(kind => can_bring_larvae(kind, reach))
    expect tab.texts(css(".hosts h3")) == ferries.map(kind => Text(kind.title))
  }
}

test "a keeper's first lesson is there in years 1 and 2, and not in year 3" {
  tab = open_game(first_plan_after(0))
  for year in 1..=3 {
    expect tab.texts(css("aside h2")) == ["Old Landing"]
    expect tab.is_visible("A keeper’s first lesson") == (year < 3)
    helpers.skip_year(tab, year)
  }
}
