import test_tabs { css }
import ../helpers { mussels, open_game, visit }
import ../layout { are_clear_of }
import ../rules/diary { Diary }
import ../rules/games { river_of }
import ../rules/keeper
import ../rules/river
import ../rules/saves

with test_tabs

test "each mussel is listed with the fish that its lure tempts" {
  tab = open_game(Diary { seed: 1 })
  tab.click("Reed Mouth, 4 mussels")
  expect mussels(tab) == ["Pearl", "Clay", "Jasper", "Sedge"]
  expect tab.texts(css(".traits")) == ["60·42", "66·36", "55·33", "63·52"]
  expect tab.texts(css(".admirers")) == ["bass", "bass", "bass carp", "bass"]
}

test "the chart follows the chosen parents, which outlast a reload" {
  tab = open_game(Diary { seed: 1 })
  tab.click("Reed Mouth, 4 mussels")
  tab.click("Jasper as mother")
  tab.click("Sedge as father")
  tab.reload()
  tab.click("Reed Mouth, 4 mussels")
  expect tab.texts(css(".parents b")) == ["Mother: Jasper", "Father: Sedge"]
  expect tab.texts(css(".parents span")) == ["spotted lazy minnow", "striped steady sculpin"]

  // Jasper is at 55 and 33, and Sedge at 63 and 52, so their average is 59 and 42.
  expect tab.attribute(css(".dot.mother"), "transform") == "translate(55 67)"
  expect ["x", "y", "width", "height"].map(name => tab.attribute(css(".young"), name) else "")
    == ["47", "46", "24", "24"]
}

test "making the father the mother swaps the two" {
  tab = open_game(Diary { seed: 1 })
  tab.click("Reed Mouth, 4 mussels")
  tab.click("Clay as mother")
  expect tab.texts(css(".parents b")) == ["Mother: Clay", "Father: Pearl"]
}

test "the chart says where the young will fall only while a ride can still grow" {
  years = each(28, 29, 30)
  tab = open_game(Diary { seed: 1, past: List.filled(years, List<river.Order>()) })
  can_grow = years == 28
  expect tab.has_text(css("aside"), "The young will") == can_grow
  expect tab.name_of(css(".chart")).contains("The young will") == can_grow
  expect (tab.count(css(".chart .young")) == 1) == can_grow
}

test "the trout's circle is high on the right, where frantic sculpins are" {
  tab = open_game(Diary { seed: 1 })
  circle = css(".taste.kind-trout circle")
  expect ["cx", "cy", "r"].map(name => tab.attribute(circle, name) else "") == ["72", "14", "20"]
  expect tab.texts(css(".taste.dead-end text")) == ["Carp", "Sunfish"]
}

test "a long name doesn't cover a mussel's shape and twitch" {
  tab = open_game(keeper.busy_game(2, 29))
  tab.resize(1180, 740)
  tab.click(css("[data-reach=willow]"))
  name = tab.bounding_box(css(".mussels .name", text: "Thimble XIII"))
  expect are_clear_of(tab.bounding_boxes(css(".traits")), [name])
}

test "the keyboard can find a mussel's dot on the chart, and what its numbers mean" {
  tab = open_game(Diary { seed: 1 })
  tab.focus("Yarrow as father")
  expect tab.count(css(".dot.pointed[transform='translate(43 56)']")) == 1
  expect tab.has_text(css("aside"), "shape and twitch, out of 100")
}

test "a kept mussel's marks cover no name or number, on the chart or on its card" {
  set_time_limit(120s)
  tab = open_game(keeper.busy_game(2, 29, keeps: true))
  tab.resize(each(360, 1180), 740)
  var marks = 0
  for reach in [Reach.landing, :heron, :willow, :mill] {
    visit(tab, reach)
    if tab.count(css(".kept-tag")) == 0 { continue }
    words = tab.bounding_boxes(css(".taste text, .mussels :is(.name, .traits)"))
    found = tab.bounding_boxes(css(".kept-square, .kept-tag"))
    expect are_clear_of(found, words)
    marks += found.size
  }

  expect marks > 12
}

test "on the chart, no dot covers a fish's name, and neither parent hides the other" {
  set_time_limit(120s)
  played = saves.won_in_year_11()
  tab = open_game(played)
  var stepped_aside = 0
  for reach in river_of(played).beds.keys() {
    visit(tab, reach)
    dots = tab.bounding_boxes(css(".dot circle"))
    names = tab.bounding_boxes(css(".taste text"))
    expect names.size == 6 and are_clear_of(names, dots)
    badges = tab.bounding_boxes(css(".parent-badge"))
    expect not badges[0].overlaps(badges[1])
    stepped_aside += tab.count(css(".tie"))
  }

  expect stepped_aside > 0
}
