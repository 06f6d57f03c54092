import test_tabs { css }
import ../helpers { grants, open_game }
import ../rules/diary { Diary }
import ../rules/fish { Fish }

with test_tabs

test "a passage can't be built without the grants" {
  tab = open_game(Diary { seed: 1 })
  tab.click("Mill Weir, shut")
  expect tab.texts(css(".waiting li")) == ["Bass", "Walleye", "Trout", "Carp"]
  expect tab.has_text(css(".price"), "costs 3 grants, and you have 2.")
  expect tab.is_disabled("Build it for 3 grants")
  tab.press("escape")
  expect tab.count(css("dialog")) == 0 and grants(tab) == "2 grants"
}

test "a passage is paid for once, and changes where the ferries go" {
  tab = open_game(Diary { seed: 1, past: [[], []] })
  tab.click("Heron Bend, 4 mussels")
  may = css("[data-slot='bass may']")
  expect tab.texts(may) == ["6 ↑ Willow"] and grants(tab) == "4 grants"

  tab.click("Mill Weir, shut")
  tab.click("Build it for 3 grants")
  expect tab.texts(may) == ["6 ↑ Mill"] and grants(tab) == "1 grant"

  tab.click("Mill Weir, open")
  tab.click("Shut the passage")
  expect tab.texts(may) == ["6 ↑ Willow"]

  tab.click("Mill Weir, shut")
  tab.click("Open the passage")
  expect tab.texts(may) == ["6 ↑ Mill"] and grants(tab) == "1 grant"
}

test "the grants that it promises arrive: one for the year, and one for each new bed" {
  tab = open_game(Diary {
    seed: 1,
    past: [[], [:open(:weir), :schedule(:landing, :april), :schedule(:heron, :may)]],
  })

  expect grants(tab) == "1 grant"
  helpers.skip_year(tab, 3)
  expect helpers.beds_on_map(tab).size == 5 and grants(tab) == "4 grants"
  tab.click("Iron Sluice, shut")
  expect tab.texts(css(".price")) == [
    "A bypass channel costs 5 grants, and you have 4. You get one each year, and another for each new bed.",
  ]
}

test "a passage above a shut barrier isn't sold as letting fish through" {
  tab = open_game(Diary { seed: 1, past: [[], [], []] })
  tab.click("Iron Sluice, shut")
  expect tab.texts(css("dialog p"))[0]
    == "These fish can’t get this far until there’s an open passage at Mill Weir."
}

test "a barrier says that fish swim on just if they would, whichever passages are open" {
  set_time_limit(120s)
  days = List.filled_by(360, day => day)
  choice = each(0..16)
  open = Barrier.all.filter(barrier => (choice >> Int(barrier)) % 2 == 1)
  past = List.filled(14, List<Order>())
  tab = open_game(Diary { seed: 1, past, pending: open.map(barrier => Order.open(barrier)) })
  for barrier in Barrier.all {
    would_pass = Fish.all.any(one => {
      days.any(
        day => travels.place(one, day, travels.Waters { open: open + [barrier] }) == barrier.above
      )
    })

    tab.press_in("{barrier.title}, {if open.has(barrier) { "open" } else { "shut" }}", "enter")
    expect tab.has_text(css("dialog"), "swim on") == would_pass
    tab.click("Leave it")
  }
}

test "Enter on a barrier opens its dialog, and leaves it open" {
  tab = open_game(Diary { seed: 1 })
  tab.press_in("Mill Weir, shut", "enter")
  expect tab.texts(css("dialog h2")) == ["Mill Weir"]
}
