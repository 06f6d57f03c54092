import test_tabs { becomes_true, css, open_tab, wait }
import ./helpers { beds_on_map, fish_across, grants, open_game, skip_year, trails }
import ./rules/diary { Diary }
import ./rules/games { first_plan_after }

with test_tabs

test "a year plays out: fish take on passengers, carry them, and drop them" {
  tab = open_game(first_plan_after(0))
  tab.set_frame_rate(10)
  tab.click("Run year 1")
  expect tab.is_disabled("Run year 1") and tab.count(css(".passengers")) == 0
  expect becomes_true(20s, () => tab.count(css(".passengers")) == 3)
  expect tab.texts(css(".cry")) == ["All aboard!"] and tab.count(css(".young")) == 0

  expect becomes_true(20s, () => tab.count(css(".passengers")) == 0)
  expect tab.texts(css(".ride .caption")).all(caption => caption.ends_with("Landing → Willow"))
  expect trails(tab, ".ridden") == List.filled(3, Text("bass landing willow"))
  expect tab.texts(css("[data-reach=willow] .young")) == ["+9"]

  expect becomes_true(20s, () => tab.is_visible("Run year 2"))
  expect tab.is_focused("Run year 2") and tab.texts(css("[data-reach=willow] .young")) == ["+9"]
}

test "the map gives nothing away until the year is over" {
  tab = open_game(first_plan_after(1))
  tab.click("Run year 2")
  expect beds_on_map(tab).size == 3 and grants(tab) == "3 grants"
  tab.click("Mill Weir, shut")
  expect tab.count(css("dialog")) == 0
  tab.click("Skip")
  expect beds_on_map(tab).size == 4 and grants(tab) == "5 grants"
}

test "a pause stops the date, and doesn't carry over to the next year" {
  tab = open_game(first_plan_after(0))
  tab.set_frame_rate(10)
  tab.click("Run year 1")
  wait(500ms)
  tab.click("Pause")
  date = tab.texts(css(".date"))
  wait(30s)
  expect tab.texts(css(".date")) == date
  tab.click("Skip")
  tab.click("Run year 2")
  expect becomes_true(30s, () => tab.is_visible("Run year 3"))
}

test "pressing Run twice runs one year, and a reload lands at its end" {
  tab = open_game(first_plan_after(0))
  tab.double_click("Run year 1")
  tab.reload()
  expect tab.texts(css(".year")) == ["Year 2 of 30"]
}

test "the close-up and the log follow the latest fish, and a ride's bar stops at its drop" {
  // In May, Birdie and both carp are the only fish at Reed Mouth. They come in that order.
  tab = open_game(Diary {
    seed: 1,
    pending: [:choose(:mouth, :mother, 2), :schedule(:mouth, :may)],
  })

  tab.set_frame_rate(10)
  tab.click("Run year 1")
  expect becomes_true(20s, () => tab.texts(css(".date"))[0].ends_with("September"))

  lines = tab.texts(css(".events span"))
  expect lines[0] == "Jasper’s larvae drop off Birdie at Heron Bend."
  expect lines[1].ends_with(
    "the carp bites Jasper’s lure at Reed Mouth, but is no host. The brood dies."
  )
  expect lines[3] == "Birdie the bass bites Jasper’s lure at Reed Mouth, and takes on passengers."
  expect tab.texts(css(".cry")) == ["Wrong fish!"] and tab.count(css(".diner .kind-carp")) == 1

  // Thirty days are a ninth of the board.
  expect (tab.attribute(css(".ride .bar"), "style") else "").contains("width: 11.1")
}

test "the fish on the map swim through an open passage" {
  tab = open_game(Diary { seed: 1, past: [[]], pending: [:open(:weir)] })
  tab.set_frame_rate(10)
  tab.click("Run year 2")
  expect becomes_true(20s, () => tab.texts(css(".date"))[0].ends_with("July"))

  // The Forks is at 652 across, and the weir at about 480.
  expect 620 < fish_across(tab, :bonnie) < 690
}

test "a long list of events doesn't cover the close-up" {
  tab = open_game(Diary { seed: 1, pending: [:schedule(:landing, :may), :schedule(:heron, :may)] })
  tab.set_frame_rate(4)
  tab.click("Run year 1")
  expect becomes_true(60s, () => tab.count(css(".events li")) == 12)
  expect not tab.bounding_box(css(".scene")).overlaps(tab.bounding_box(css(".events")))
}

test "as the first year starts, its mother is waiting, and there are no passengers" {
  tab = open_game(first_plan_after(0))
  tab.click("Run year 1")
  expect tab.is_visible("Cinder is waiting for a fish…") and tab.is_visible("No passengers yet.")
}

test "a year in which every bed rests says so, and has no passengers by October" {
  tab = open_game(first_plan_after(0))
  tab.click("Rest this year")
  tab.set_frame_rate(10)
  tab.click("Run year 1")
  expect becomes_true(20s, () => tab.texts(css(".date"))[0].ends_with("October"))
  expect tab.is_visible("Every bed is resting this year.") and tab.is_visible("No passengers yet.")
}

test "a fish that turns away gets no larvae in the close-up, and the newest event is first" {
  tab = open_game(first_plan_after(0))
  for target in ["Rest this year", "Reed Mouth, 4 mussels", "Jasper as mother", "May"] {
    tab.click(target)
  }

  tab.set_frame_rate(10)
  tab.click("Run year 1")
  expect becomes_true(20s, () => tab.count(css(".scene .larvae")) == 1)
  tab.click("Skip")
  tab.click("Run year 2")
  expect becomes_true(20s, () => tab.texts(css(".date"))[0].ends_with("July"))
  expect tab.texts(css(".cry")) == ["Not again!"] and tab.count(css(".scene .larvae")) == 0
  expect tab.texts(css(".events small")) == ["13 May", "3 May", "2 May"]
  expect tab.texts(css(".events span"))
    == ["Clover the carp", "Cyril the carp", "Birdie the bass"].map(fish => {
      "{fish} has been fooled before, and turns away from Jasper’s lure at Reed Mouth."
    })
}

test "Faster carries over to the next year, but not past a reload" {
  tab = open_game(first_plan_after(0))
  for target in ["Run year 1", "Faster", "Skip", "Run year 2"] { tab.click(target) }
  expect tab.attribute("Faster", "aria-pressed") == "true"
  tab.reload()
  tab.click("Run year 3")
  expect tab.attribute("Faster", "aria-pressed") == "false"
}
