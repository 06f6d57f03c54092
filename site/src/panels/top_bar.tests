import test_tabs { BrowserTab, css }
import ../helpers { open_game, skip_year }
import ../layout { are_all_clear, is_whole }
import ../rules/diary { Diary }
import ../rules/saves
import ../rules/keeper
import ../rules/river

with test_tabs

const see_win = "See your win"

fn win_on_show(tab: BrowserTab) -> List<Text> {
  tab.click(see_win)
  result = tab.texts(css(".result"))
  tab.click("Keep tending")
  result
}

test "a win can be seen again in later years and after a reload, until it's taken back" {
  result = "You did it by year 14, which makes you a Master of Ferries."
  tab = open_game(saves.won_game())
  expect tab.is_enabled("Run year 14") and win_on_show(tab) == [result]

  skip_year(tab, 14)
  skip_year(tab, 15)
  tab.reload()
  expect tab.count(css("dialog")) == 0 and win_on_show(tab) == [result]

  for year in [15, 14, 13] {
    tab.click("Take back last year")
    expect tab.is_visible("Run year {year}") and tab.is_visible(see_win) == (year >= 14)
  }
}

test "whenever a game is won, the win is one click away in every year from then on" {
  set_time_limit(120s)
  (won, year) = each(
    (12, 11),
    (12, 12),
    (12, 13),
    (12, 30),
    (12, 31),
    (22, 21),
    (22, 25),
    (30, 29),
    (30, 30),
    (30, 31),
    (31, 30),
    (31, 31),
  )

  played = keeper.winning_in(won)
  past = played.past + List.filled(31 - won, List<river.Order>())
  tab = open_game(Diary { seed: played.seed, past: past[..year - 1] })
  expect tab.is_visible(see_win) == (won <= year <= 30)
  if year < won { return }

  tab.click(if year <= 30 { see_win } else { "How it ended" })
  when = if won <= 30 { "by year {won}" } else { "as you retired" }
  rank = if won == 12 { "Master of Ferries" } else { "Patient Keeper" }
  expect tab.texts(css(".result")) == ["You did it {when}, which makes you a {rank}."]
}

test "the button gives nothing away while a year is being shown" {
  var played = saves.won_game()
  played.reopen_year()
  tab = open_game(played)
  tab.click("Run year 13")
  expect not tab.is_visible(see_win)

  tab.click("Skip")
  tab.click("Keep tending")
  expect tab.is_enabled(see_win)
  tab.click("Run year 14")
  expect tab.is_disabled(see_win)
}

test "the top bar fits a phone with the button in it, and covers none of its own parts" {
  tab = open_game(saves.won_game())
  for width in [320, 360, 800, 1180] {
    tab.resize(width, 740)
    expect not tab.overflows_horizontally(css("html"))
    parts = css(".top > *")
    expect is_whole(tab, parts, width) and are_all_clear(tab.bounding_boxes(parts))
    expect win_on_show(tab).size == 1
  }
}
