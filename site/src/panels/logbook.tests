import test_tabs { css }
import ../helpers { open_game }
import ../rules/diary { Diary }
import ../rules/keeper

with test_tabs

// Jasper's lure tempts Birdie and both carp at Reed Mouth in May, and no other fish is there.
const at_the_mouth = Diary {
  seed: 1,
  past: [[:choose(:mouth, :mother, 2), :schedule(:mouth, :may)], []],
}

test "the logbook and the tally agree on rides, lost broods and refusals" {
  tab = open_game(at_the_mouth)

  // A year on, her 57 for a bass and 35 for a carp are both less than their wariness of 60.
  expect tab.texts(css(".tally")) == ["Last year: 0 rides, 3 fish too wary"]
  tab.click("Logbook")
  outcomes = tab.texts(css("dialog tbody td:nth-child(5)"))
  expect outcomes[..3] == ["Too wary", "Too wary", "Too wary"]
  expect outcomes[3..].sorted() == ["Brood lost", "Brood lost", "Ride"]
  expect tab.texts(css("dialog tbody td:nth-child(6)")).filter(to => to != "") == ["Heron Bend"]
  tab.click("Close")
  expect tab.count(css("dialog")) == 0
}

test "the logbook starts empty, and doesn't give away the year that's running" {
  tab = open_game(Diary { seed: 1, pending: at_the_mouth.past[0] })
  tab.click("Run year 1")
  tab.click("Pause")
  tab.click("Logbook")
  expect tab.is_visible("No fish has come up to a lure yet.")
  tab.click("Close")
  tab.click("Skip")
  expect tab.texts(css(".tally")) == ["Last year: 1 ride, 2 broods lost"]
}

test "a flood that took ten mussels needs few lines, and splits no name" {
  set_time_limit(120s)
  tab = open_game(keeper.busy_game(1, 22, climate: :wild))
  tab.click("Logbook")
  expect tab.texts(css("dialog .taken .name"))[..2] == ["Teal V", "Cobble VII"]
  for (width, most_lines) in [(360, 4.0), (1024, 4.0), (1280, 3.0)] {
    tab.resize(width, 740)
    (cell, frame) = (tab.bounding_box(css("dialog .taken")), tab.bounding_box(css("dialog")))
    names = tab.bounding_boxes(css("dialog .taken .name"))
    expect names.size == 10 and names.all(name => name.height < 20.0)
    expect cell.height <= most_lines * 20.0 and cell.x + cell.width <= frame.x + frame.width
  }
}

test "a mussel that a flood took can be searched for by its whole name" {
  set_time_limit(120s)
  tab = open_game(keeper.busy_game(1, 22, climate: :wild))
  tab.click("Logbook")
  tab.type("Search", "Sedge VIII")
  test_tabs.wait(1s)
  expect tab.texts(css("dialog tbody td:nth-child(5)")) == ["Flood"]
}
