import test_tabs { css }
import ../helpers { mussels, open_game, trails }
import ../rules/diary { Diary }

with test_tabs

// Bass carry larvae to Willow Pool in year 1, and their young on past the weir in year 3.
const two_hops = Diary {
  seed: 1,
  past: [
    [:schedule(:landing, :may)],
    [:schedule(:landing, none)],
    [:open(:weir), :schedule(:willow, :may)],
    [:schedule(:willow, none)],
  ],
}

test "a bed's story goes back to a founder, ride by ride" {
  tab = open_game(two_hops)
  tab.click(css("[data-reach=forks]"))
  tab.click("Story")
  expect tab.texts(css(".legs h3")) == ["Old Landing → Willow Pool", "Willow Pool → The Forks"]
  expect trails(tab, ".traced") == ["bass landing willow", "bass willow forks"]

  first = tab.texts(css(".legs p"))[0]
  expect first.starts_with("In year 1, ") and first.contains("bit Cinder’s lure")
  expect first.contains("May. Her larvae by") and first.contains("rode for 30 days")
  expect first.ends_with("June.")
}

test "any mussel can be traced, and the choice is dropped on leaving its bed" {
  tab = open_game(two_hops)
  tab.click(css("[data-reach=willow]"))
  youngest = mussels(tab)[8]
  tab.click("Story")
  first_settlers = tab.texts(css(".legs p"))
  tab.type("Trace", youngest)
  expect tab.count(css(".legs p")) == 1 and tab.texts(css(".legs p")) != first_settlers

  tab.click(css("[data-reach=heron]"))
  expect tab.count(css(".legs p")) == 0 and tab.has_text(css("aside"), "No ride was needed.")
  tab.click(css("[data-reach=willow]"))
  expect tab.texts(css(".legs p")) == first_settlers
}
