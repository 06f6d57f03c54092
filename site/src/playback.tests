import test_tabs { becomes_true, css, open_tab, wait }
import ./helpers { beds_on_map, open_game, skip_year, trails }
import ./rules/diary { Diary }

with test_tabs

const in_may = Diary { seed: 1, pending: [:schedule(:landing, :may)] }

test "a year plays out: fish take on passengers, carry them, and drop them" {
  tab = open_game(in_may)
  tab.set_frame_rate(10)
  tab.click("Run year 1")
  expect tab.is_disabled("Run year 1") and tab.count(css(".passengers")) == 0
  expect becomes_true(20s, () => tab.count(css(".passengers")) == 3)
  expect tab.texts(css(".cry")) == ["All aboard!"] and tab.count(css(".young")) == 0

  expect becomes_true(20s, () => tab.count(css(".passengers")) == 0)
  expect tab.texts(css(".ride .caption")).all(caption => caption.ends_with("Landing → Willow"))
  expect trails(tab, ".ridden") == List.filled(3, Text("bass landing willow"))
  expect tab.texts(css("[data-reach=willow] .young")) == ["+9"]

  expect becomes_true(20s, () => tab.is_visible("Run year 2"))
  expect tab.is_focused("Run year 2") and tab.texts(css("[data-reach=willow] .young")) == ["+9"]
}

test "the map gives nothing away until the year is over" {
  tab = open_game(Diary { seed: 1, past: [in_may.pending] })
  tab.click("Run year 2")
  expect beds_on_map(tab).size == 3 and tab.texts(css(".grants")) == ["3 grants"]
  tab.click("Mill Weir, shut")
  expect tab.count(css("dialog")) == 0
  tab.click("Skip")
  expect beds_on_map(tab).size == 4 and tab.texts(css(".grants")) == ["5 grants"]
}

test "a pause stops the date, and doesn't carry over to the next year" {
  tab = open_game(in_may)
  tab.set_frame_rate(10)
  tab.click("Run year 1")
  wait(500ms)
  tab.click("Pause")
  date = tab.texts(css(".date"))
  wait(30s)
  expect tab.texts(css(".date")) == date
  tab.click("Skip")
  tab.click("Run year 2")
  expect becomes_true(30s, () => tab.is_visible("Run year 3"))
}

test "pressing Run twice runs one year, and a reload lands at its end" {
  tab = open_game(in_may)
  tab.double_click("Run year 1")
  tab.reload()
  expect tab.texts(css(".year")) == ["Year 2 of 30"]
}
