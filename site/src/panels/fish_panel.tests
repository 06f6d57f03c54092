import test_tabs { css, role }
import ../helpers { open_game }
import ../rules/diary { Diary }

expect habits(:trout, Waters {})
  == "Likes a frantic sculpin. Leaves Willow Pool in July for Snow Well, and is home in December. Larvae ride it for 45 days."

expect keenest(Lure { shape: 70, twitch: 70 }) == :trout and keenest(none) == :bass
expect habits(:carp, Waters {}).ends_with("Larvae die on its gills.")

// In May only Birdie is still at Reed Mouth, so she bites Pearl's lure there two years running.
const twice_fooled = Diary { seed: 1, past: [[:schedule(:mouth, :may)], []] }

test "a fish that has been fooled is warier than the rest" with test_tabs {
  tab = open_game(twice_fooled)
  tab.click("Reed Mouth, 4 mussels")
  tab.click("Fish")

  // Pearl's lure is 10 and 6 from the bass's favorite, and 100 - 100 * 136 / 576 comes to 77.
  expect tab.texts(css(".appeal b")) == List.filled(6, Text("77"))
  expect tab.texts(css(".wariness b")) == ["0", "0", "0", "0", "0", "90"]
  expect tab.texts(css(".verdict")) == List.filled(5, Text("would bite")) + ["too wary"]
  expect tab.count(css("[data-fish=birdie] .memory")) == 2 and tab.count(css(".memory")) == 2
  expect tab.texts(css("[data-slot='bass may']")) == ["too wary"]

  tab.click("Trout")
  expect tab.texts(css(".verdict")) == List.filled(4, Text("not tempted"))
}

test "a mother with other markings fools her again" with test_tabs {
  tab = open_game(Diary { ..twice_fooled, pending: [:choose(:mouth, :mother, 3)] })
  tab.click("Reed Mouth, 4 mussels")
  tab.click("Fish")
  expect tab.texts(css("[data-fish=birdie] .verdict")) == ["would bite"]
  expect tab.texts(css("[data-slot='bass may']")) == ["1 ↑ Heron"]
}

test "the keyboard can find out when a fish was fooled, and by what" with test_tabs {
  tab = open_game(twice_fooled)
  tab.click("Fish")
  tab.press_in("Sunfish", "tab")
  test_tabs.wait(1s)
  expect tab.texts(role(:tooltip)) == ["Fooled by a plain steady sculpin in year 1"]
}
