import test_tabs { css, open_tab }
import ./rules/diary { Diary }
import ./helpers { beds_on_map, skip_year }

with test_tabs

test "two years after the first ride, a bed appears on the map, and it's there after a reload" {
  tab = open_tab("/")
  skip_year(tab, 1)
  expect beds_on_map(tab) == ["Reed Mouth", "Old Landing", "Heron Bend"]
  skip_year(tab, 2)
  tab.reload()
  expect beds_on_map(tab) == ["Reed Mouth", "Old Landing", "Heron Bend", "Willow Pool"]
  expect tab.is_visible("Willow Pool, 9 mussels")
}

test "the advice leads to a new bed" {
  tab = helpers.open_game(Diary { seed: 1, past: [[:schedule(:landing, :may)], []] })
  tab.click("Go to Willow Pool")
  expect tab.texts(css("aside h2")) == ["Willow Pool"] and not tab.is_visible("Go to Willow Pool")
}
