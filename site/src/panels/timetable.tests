import test_tabs { BrowserTab, css }
import ../helpers { open_game, trails }
import ../rules/diary { Diary }
import ../rules/river

fn line(tab: BrowserTab, kind: Str) -> List<Text> { tab.texts(css("[data-slot^='{kind} ']")) }

test "the timetable says who will bite in each month, and where they go" with test_tabs {
  tab = open_game(Diary { seed: 1 })
  expect line(tab, "bass") == ["", "5 ↑ Willow", "5 ↑ Willow", "", "", "", ""]
  expect line(tab, "walleye") == ["↑ Willow", "", "", "", "", "↓ Mouth", ""]
  expect line(tab, "carp") == ["", "", "nearby", "nearby", "", "", ""]
  expect line(tab, "trout") == ["", "", "", "", "", "", ""]
}

test "a stop that depends on the day is marked, and the map shows every one" with test_tabs {
  tab = open_game(Diary { seed: 1, pending: [:schedule(:mouth, :march)] })
  tab.click("Reed Mouth, 4 mussels")

  // The bass leave in late April, so only the last larvae of March get away from the mouth.
  expect line(tab, "bass")[..3] == ["6 stays here?", "6 ↑ Heron?", "1 ↑ Heron"]
  expect trails(tab, ".planned") == ["bass mouth mouth", "bass mouth landing", "bass mouth heron"]
  expect tab.count(css(".planned .unusual")) == 2
}

test "it warns of fish that would waste a brood" with test_tabs {
  tab = open_game(Diary { seed: 1, pending: [:choose(:mouth, :mother, 2)] })
  tab.click("Reed Mouth, 4 mussels")
  expect line(tab, "carp")
    == ["2 bite, no ride", "2 bite, no ride", "2 bite, no ride", "", "", "", ""]
}

test "picking a month draws the ride on the map, and resting takes it off" with test_tabs {
  tab = open_game(Diary { seed: 1 })
  expect trails(tab, ".planned").is_empty()
  tab.click("April")
  expect trails(tab, ".planned") == ["bass landing willow"]
  expect tab.texts(css("[data-reach=landing] .month")) == ["Apr"]
  tab.click(css("[data-slot='bass july']"))
  expect tab.attribute("July", "aria-pressed") == "true" and trails(tab, ".planned").is_empty()
  tab.click("Rest this year")
  expect tab.texts(css("[data-reach=landing] .month")) == ["zz"]
}

test "a reach with no bed shows its ferries, but has no month to pick" with test_tabs {
  tab = open_game(Diary { seed: 1 })
  expect tab.count(css(".choice")) == 8
  tab.click("Willow Pool, no bed")
  expect tab.count(css(".choice")) == 0
  expect line(tab, "trout")[0] == "stays here"
  expect not tab.is_visible("No fish can get here until you open the way.")
  tab.click("Mill Pond, no bed")
  expect tab.is_visible("No fish can get here until you open the way.")
}

test "a bed that a shut passage has cut off is told so, and not to try another month"
    with test_tabs {
  tab = open_game(Diary {
    seed: 1,
    past: [[], [:open(:weir), :schedule(:heron, :may)], [:schedule(:heron, none)]],
    pending: [:shut(:weir), :schedule(:mill, :june)],
  })

  tab.click("Go to Mill Pond")
  expect tab.is_visible("No fish can get here until you open the way.")
  expect tab.texts(css(".advice")) == ["No fish can get to Mill Pond until you open the way."]
}

test "a ticket's count is in doubt if its fish may be fooled at another bed first" with test_tabs {
  alike: List<river.Order> = [
    :choose(:mouth, :mother, 3), :schedule(:mouth, :march), :schedule(:landing, :april),
    :choose(:heron, :mother, 10), :schedule(:heron, :may),
  ]

  // As year 2 begins, two bass would bite at Heron Bend. By the time that they get there, none
  // does.
  after = diary.replay(1, :gentle, [alike, []])
  expect not after.ledger.bites.any(bite => bite.year == 2 and bite.reach() == :heron)
  tab = open_game(Diary { seed: 1, past: [alike] })
  tab.click(css("[data-reach=heron]"))
  expect tab.texts(css(".chosen .taken")) == ["2? ↑ Willow"]

  // No other lure is out before Reed Mouth's.
  tab.click(css("[data-reach=mouth]"))
  expect tab.texts(css(".chosen .taken b")) == ["5"]
}

test "the timetable says that it has more months just when some are out of sight" with test_tabs {
  tab = open_game(Diary { seed: 1 })
  for width in [320, 390, 600, 700, 800, 1280] {
    tab.resize(width, 740)
    is_cut = tab.overflows_horizontally(css(".months"))
    expect is_cut == (width < 700) and tab.is_visible("Scroll sideways for more months") == is_cut
  }
}
