// Droughts, and the pumps that keep a passage working.
import test_tabs { BrowserTab, becomes_true, css }
import ./helpers { fish_across, grants, open_game, skip_year, trails, visit }
import ./rules/diary { Diary }
import ./rules/games { first_plan, rest_landing, third_year }
import ./rules/river { Order }

with test_tabs

const pump = "Pump it for 1 grant"

fn with_ladder(pending: List<Order> = []) -> Diary {
  third_year(:drought, rest_landing, [:open(:weir)], pending: pending)
}

fn may_ticket(tab: BrowserTab) -> List<Text> { tab.texts(css("[data-slot='bass may']")) }

test "a pump costs a grant, and keeps a passage working even if it's shut and opened again" {
  set_time_limit(120s)
  tab = open_game(with_ladder())
  tab.click(css("[data-reach=heron]"))
  expect grants(tab) == "1 grant" and may_ticket(tab) == ["6 ↑ Willow"]
  expect tab.texts(css(".flow-tag")) == ["dry"]

  tab.press_in("Mill Weir, dry", "enter")
  expect tab.is_visible("The fish ladder is dry, so these fish have to wait below.")
  tab.press_in(pump, "enter")
  expect grants(tab) == "0 grants" and may_ticket(tab) == ["6 ↑ Mill"]
  expect tab.texts(css(".flow-tag")) == ["pumped"]

  tab.click("Mill Weir, pumped")
  expect not tab.is_visible(pump)
  tab.click("Shut the passage")
  expect may_ticket(tab) == ["6 ↑ Willow"]
  tab.click("Mill Weir, shut")
  tab.click("Open the passage")
  expect tab.is_visible("Mill Weir, pumped") and may_ticket(tab) == ["6 ↑ Mill"]
  expect grants(tab) == "0 grants"
}

test "a drought's rides pass the weir just if it's pumped, and next year it works unasked" {
  set_time_limit(120s)
  (pumps, stop) = each((List<Order>(), "willow"), ([:pump(:weir)], "mill"))
  tab = open_game(with_ladder(pending: pumps))
  tab.click(css("[data-reach=heron]"))
  tab.click("May")
  expect trails(tab, ".planned") == ["bass heron {stop}"]

  tab.set_frame_rate(4)
  tab.click("Run year 3")
  tab.click("Faster")
  expect becomes_true(60s, () => tab.texts(css(".date"))[0].ends_with("August"))
  expect trails(tab, ".ridden") == List.filled(3, "bass heron {stop}")

  // The weir is about 480 across.
  expect (fish_across(tab, :bonnie) > 480) == (stop == "mill")

  tab.click("Skip")
  expect tab.is_visible("Mill Weir, open") and tab.count(css(".flow-tag")) == 0
  tab.click(css("[data-reach=forks]"))
  expect tab.texts(css("[data-slot='bass august']")) == ["↓ Mill?"]
}

test "a pump is offered just for an open passage in a drought" {
  tab = open_game(third_year(:drought, rest_landing, [], pending: [:open(:weir)]))
  tab.click("Road Culvert, shut")
  expect not tab.is_visible(pump) and tab.has_text(css(".drought"), "only works if it’s pumped")
  tab.press("escape")
  tab.click("Mill Weir, dry")
  expect tab.is_enabled(pump)
  tab.press("escape")

  tab.click("Take back last year")
  tab.click("Take it back")
  tab.click("Mill Weir, shut")
  tab.click("Build it for 3 grants")
  tab.click("Mill Weir, open")
  expect not tab.is_visible(pump) and tab.count(css(".drought")) == 0
}

test "the panels say what the drought stops, until it's pumped" {
  tab = open_game(with_ladder())
  tab.click(css("[data-reach=mill]"))
  expect tab.is_visible("No fish can get here in this drought until you pump the way.")
  expect tab.texts(css(".hosts p"))[0]
    == "Likes a steady minnow. In this drought, it needs a pump at Mill Weir."
  tab.click("Iron Sluice, shut")
  expect tab.is_visible("These fish can’t get this far until the passage at Mill Weir is pumped.")
  tab.press("escape")
  tab.click("Fish")
  expect tab.is_visible("In this year’s drought, it gets as far as Willow Pool.")

  tab.click("Mill Weir, dry")
  tab.click(pump)
  expect tab.is_visible("In this year’s drought, it gets as far as The Forks.")
  tab.click("Bed")
  expect tab.texts(css(".hosts p"))[0] == "Likes a steady minnow. The way is open."
  expect not tab.has_text(css(".timetable"), "No fish can get here")
}

// Mill Weir's passage was built last year, and the walleye has Iron Sluice to pass too.
const dry_way_to_the_tarn = Diary { seed: 3, climate: :wild, past: [first_plan, [:open(:weir)]] }

fn way_to_the_tarn(tab: BrowserTab) -> Text {
  visit(tab, :tarn)
  tab.texts(css(".hosts p")).join("|").strip_prefix("Likes a lazy crayfish. ")
    else panic("no walleye")
}

test "the forecast says what a drought does, and a far reach lists all that its ferry needs" {
  tab = open_game(dry_way_to_the_tarn)
  expect tab.texts(css(".forecast b")) == ["Drought", "Flood in the Millstream", "Fair"]
  expect tab.texts(css(".forecast small"))
    == ["Passages need pumps", "At the year’s end", "Fish travel as usual"]
  expect way_to_the_tarn(tab)
    == "Needs a passage at Iron Sluice. In this drought, it needs a pump at Mill Weir and at Iron Sluice."
  tab.click("Story")
  expect tab.is_visible("No mussels have settled in Otter Tarn, so there’s no story to tell yet.")
}

test "a pump that's paid for isn't asked for again, even while its passage is shut" {
  paid = "Its pump is paid for until the year ends."
  tab = open_game(dry_way_to_the_tarn)
  tab.press_in("Mill Weir, dry", "enter")
  tab.click(pump)
  expect way_to_the_tarn(tab)
    == "Needs a passage at Iron Sluice. In this drought, it needs a pump at Iron Sluice."
  tab.press_in("Mill Weir, pumped", "enter")
  expect tab.texts(css("dialog p"))
    == ["The fish ladder is open, so these fish swim on into Mill Pond.", paid]

  tab.click("Shut the passage")
  expect way_to_the_tarn(tab)
    == "Needs a passage at Mill Weir and at Iron Sluice. In this drought, it needs a pump at Iron Sluice."
  tab.press_in("Mill Weir, shut", "enter")
  expect tab.texts(css("dialog p"))
    == ["These fish would swim on into Mill Pond, but have to wait below.", paid]
}
