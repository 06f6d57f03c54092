import test_tabs { BrowserTab, becomes_true, css, open_tab, role }
import ./helpers { beds_on_map, grants, mussels, plus, skip_year }
import ./layout { are_all_clear }
import ./rules/diary { Diary }
import ./rules/games { first_plan_after }
import ./rules/keeper
import ./rules/river
import ./rules/saves
import ./rules/valley { Barrier, Reach }
import ./rules/weather { Climate }

with test_tabs

test "two years after the first ride, a bed appears on the map, and it's there after a reload" {
  tab = open_tab("/")
  skip_year(tab, 1)
  expect beds_on_map(tab) == ["Reed Mouth", "Old Landing", "Heron Bend"]
  skip_year(tab, 2)
  tab.reload()
  expect beds_on_map(tab) == ["Reed Mouth", "Old Landing", "Heron Bend", "Willow Pool"]
  expect tab.is_visible("Willow Pool, 9 mussels")
}

test "README.md's example runs as it says on a first visit" {
  tab = open_tab("/")
  skip_year(tab, 1)
  expect tab.texts(css(".tally")) == ["Last year: 3 rides"] and plus(tab, :willow) == "+9"
  skip_year(tab, 2)
  expect tab.texts(css(".advice"))[0].starts_with("There’s a new bed at Willow Pool!")
  tab.click("Go to Willow Pool")
  expect mussels(tab).size == 9 and grants(tab) == "5 grants"
}

test "the advice leads to a new bed" {
  tab = helpers.open_game(first_plan_after(2))
  tab.click("Go to Willow Pool")
  expect tab.texts(css("aside h2")) == ["Willow Pool"] and not tab.is_visible("Go to Willow Pool")
}

test "the advice tells of a headwater that has just been reached" {
  tab = helpers.open_game(saves.won_game())
  expect tab.texts(css(".year")) == ["Year 14 of 30"]
  expect tab.texts(css(".advice")) == ["Mussels have reached Fern Spring!"]
}

test "taking back a year brings back its plans, and takes away its beds" {
  tab = helpers.open_game(Diary {
    seed: 1,
    past: [[:schedule(:landing, :may)], [:schedule(:heron, :may)]],
  })

  tab.click("Go to Willow Pool")
  tab.click("June")
  tab.click("Take back last year")
  tab.click("Take it back")
  expect tab.texts(css(".year")) == ["Year 2 of 30"] and tab.is_visible("Willow Pool, no bed")
  expect tab.texts(css(".month")) == ["zz", "May", "May"]
  tab.click("Take back last year")
  tab.click("Take it back")
  expect tab.texts(css(".month")) == ["zz", "May", "zz"] and tab.is_disabled("Take back last year")
}

test "a new river has to be confirmed" {
  tab = helpers.open_game(Diary { seed: 1, past: [[], []] })
  tab.click("New river")
  tab.click("Gentle river")
  tab.press("escape")
  expect tab.texts(css(".year")) == ["Year 3 of 30"]
  tab.click("New river")
  tab.click("Gentle river")
  tab.click("Start again")
  tab.reload()
  expect tab.texts(css(".year")) == ["Year 1 of 30"]
}

test "the help states the game's numbers" {
  tab = open_tab("/")
  tab.click("How to play")
  expect tab.has_text(css("dialog"), "Each ride leaves 3 young, which are grown 2 years later.")
  tab.click("Close")
  expect tab.count(css("dialog")) == 0
}

test "the page fits a phone and a small laptop" {
  climate = each(Climate.gentle, Climate.wild)
  tab = helpers.open_game(Diary { seed: 1, climate, past: [[:schedule(:landing, :may)], []] })
  tab.click("Go to Willow Pool")
  for width in [360, 800, 1180] {
    tab.resize(width, 740)
    for page in ["Fish", "Story", "Bed"] {
      tab.click(role(:tab, page))
      expect not tab.overflows_horizontally(css("html"))
    }
  }
}

fn expect_no_overlap(tab: BrowserTab) {
  for width in [360, 800, 1180, 1900] {
    tab.resize(width, 600)
    for parts in ["main > *", ".valley > *", "aside > *", ".page > *", "aside :is(b, .traits)"] {
      if tab.count(css(parts)) == 0 { continue }
      expect are_all_clear(tab.bounding_boxes(css(parts)))
    }

    if tab.count(css(".sailing")) > 0 { expect not tab.overflows_horizontally(css(".sailing")) }
  }
}

test "no part of a crowded page covers another, between years or during one" {
  set_time_limit(120s)
  tab = helpers.open_game(keeper.busy_game(1, 20, climate: each(Climate.gentle, Climate.wild)))
  tab.click(css("[data-reach=willow]"))
  for page in ["Fish", "Story", "Bed"] {
    tab.click(role(:tab, page))
    expect_no_overlap(tab)
  }

  tab.set_frame_rate(4)
  tab.click("Run year 21")
  tab.click("Faster")
  expect becomes_true(60s, () => tab.count(css(".events li")) >= 12)
  tab.click("Pause")
  expect_no_overlap(tab)
}

test "two tabs share one river, even while one is showing a year" {
  first = helpers.open_game(first_plan_after(0))
  second = open_tab("/")
  first.click("Run year 1")
  first.click("Pause")
  expect second.texts(css(".year")) == ["Year 2 of 30"]
  skip_year(second, 2)
  first.click("Skip")
  expect first.texts(css(".year")) == ["Year 3 of 30"] and beds_on_map(first).size == 4
}

test "a save that can't be read starts a new river, and says so" {
  tab = open_tab("/")
  tab.store(:local, "river-diary", `{"seed": 1, "past": [[{"open": "nowhere"}]]}`)
  tab.reload()
  expect tab.texts(css(".year")) == ["Year 1 of 30"] and beds_on_map(tab).size == 3
  expect tab.texts(role(:alert)) == ["Your saved river couldn’t be read, so this is a new one."]
}

test "a save that was edited can't make a bed or a passage from nothing" {
  forged: List<river.Order> = [:open(:falls), :schedule(:source, :may), :choose(:tarn, :mother, 4)]
  tab = helpers.open_game(Diary { seed: 1, past: [forged, []] })
  expect beds_on_map(tab).size == 3 and tab.is_visible("Quarry Falls, shut")
}

test "the map works from the keyboard" {
  tab = open_tab("/")
  tab.press_in("Heron Bend, 4 mussels", "enter")
  expect tab.texts(css("aside h2")) == ["Heron Bend"]
  tab.press_in("Road Culvert, shut", "space")
  expect tab.texts(css(".waiting li")) == ["Darter", "Sunfish"]
}

test "Enter and Space do just what a click does, on every sign of the map" {
  set_time_limit(120s)
  key = each("enter", "space")
  (mouse, keyboard) = (open_tab("/"), open_tab("/"))
  barriers = Barrier.all.map(barrier => "{barrier.title}, shut")
  for sign in barriers + Reach.all.map(reach => css("[data-reach={reach.name}]")) {
    mouse.fire_event(sign, "click")
    keyboard.press_in(sign, key)
    expect keyboard.texts(css("h2")) == mouse.texts(css("h2"))
    for tab in [mouse, keyboard] { tab.press("escape") }
  }
}

test "whatever resting the pointer shows, the keyboard's focus shows too" {
  tab = helpers.open_game(keeper.busy_game(1, 6))
  tab.click(css("[data-reach=willow]"))
  for page in ["Fish", "Story", "Bed"] {
    tab.click(role(:tab, page))

    // A browser shows a title only to the pointer, and a tip needs something that takes the focus.
    expect tab.count(css("[title], svg title, [data-tip]:not(button, [tabindex='0'])")) == 0
  }

  for name in mussels(tab) {
    tab.focus("{name} as mother")
    lit = tab.attribute(css(".dot.pointed"), "transform")
    tab.hover("{name} as father")
    expect tab.attribute(css(".dot.pointed"), "transform") == lit
  }
}

test "no run of clicks breaks the page" {
  set_time_limit(120s)
  climate = each(Climate.gentle, Climate.wild)
  tab = helpers.open_game(Diary { seed: 1, climate, past: [[:schedule(:landing, :may)], [], []] })
  tab.set_frame_rate(4)
  tab.run_random_steps(120)
}
