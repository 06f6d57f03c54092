import test_tabs { css }
import ../helpers { open_game }
import ../rules/diary { Diary }

with test_tabs

// Jasper's lure tempts Birdie and both carp at Reed Mouth in May, and no other fish is there.
const at_the_mouth = Diary {
  seed: 1,
  past: [[:choose(:mouth, :mother, 2), :schedule(:mouth, :may)], []],
}

test "the logbook and the tally agree on rides, lost broods and refusals" {
  tab = open_game(at_the_mouth)

  // A year on, her 57 for a bass and 35 for a carp are both less than their wariness of 60.
  expect tab.texts(css(".tally")) == ["Last year: 0 rides, 3 fish too wary"]
  tab.click("Logbook")
  outcomes = tab.texts(css("dialog tbody td:nth-child(5)"))
  expect outcomes[..3] == ["Too wary", "Too wary", "Too wary"]
  expect outcomes[3..].sorted() == ["Brood lost", "Brood lost", "Ride"]
  expect tab.texts(css("dialog tbody td:nth-child(6)")).filter(to => to != "") == ["Heron Bend"]
  tab.click("Close")
  expect tab.count(css("dialog")) == 0
}

test "the logbook starts empty, and doesn't give away the year that's running" {
  tab = open_game(Diary { seed: 1, pending: at_the_mouth.past[0] })
  tab.click("Run year 1")
  tab.click("Pause")
  tab.click("Logbook")
  expect tab.is_visible("No fish has come up to a lure yet.")
  tab.click("Close")
  tab.click("Skip")
  expect tab.texts(css(".tally")) == ["Last year: 1 ride, 2 broods lost"]
}
