import test_tabs { BrowserTab, css, role }
import ../helpers { open_game, skip_year }
import ../rules/diary { Diary }
import ../rules/saves

with test_tabs

const see_win = "See your win"

fn win_on_show(tab: BrowserTab) -> List<Text> {
  tab.click(see_win)
  result = tab.texts(css(".result"))
  tab.click("Keep tending")
  result
}

test "a win can be seen again in later years and after a reload, until it's taken back" {
  result = "You did it by year 14, which makes you a Master of Ferries."
  tab = open_game(saves.won_game())
  expect tab.is_enabled("Run year 14") and win_on_show(tab) == [result]

  skip_year(tab, 14)
  skip_year(tab, 15)
  tab.reload()
  expect tab.count(css("dialog")) == 0 and win_on_show(tab) == [result]

  for year in [15, 14, 13] {
    tab.click("Take back last year")
    expect tab.is_visible("Run year {year}") and tab.is_visible(see_win) == (year >= 14)
  }
}
