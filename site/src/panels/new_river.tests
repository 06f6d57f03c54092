import test_tabs { BrowserTab, css, wait }
import ../helpers { open_sized, saved_diary }
import ../layout { are_apart }
import ../rules/diary { Diary }
import ../rules/games { first_plan_after }

with test_tabs

// Touches or clicks whatever is at this point of the window. While a dialog is open, that's always
// part of the topmost one, since its backdrop is too.
fn press_spot(tab: BrowserTab, dialog: Str, x: F64, y: F64, by_finger: Bool) {
  box = tab.bounding_box(dialog)
  if by_finger {
    tab.finger_down(dialog, x - box.x, y - box.y)
    tab.finger_up()
  } else {
    tab.point_at(dialog, x - box.x, y - box.y)
    tab.pointer_down()
    tab.pointer_up()
  }
}

test "a second press on the spot where a kind of river was picked leaves the river alone" {
  set_time_limit(120s)
  size = each((390, 844), (320, 568), (844, 390), (1440, 900))
  before = first_plan_after(12)
  tab = open_sized(before, size)
  for (title, gap) in [("Wild river", 400ms), ("Wild river", 2s), ("Gentle river", 400ms)] {
    tab.click("New river")
    wait(1s)
    button = tab.bounding_box(title)
    (x, y) = (button.x + button.width - 8.0, button.y + button.height - 8.0)
    for _ in 0..2 {
      press_spot(tab, css("dialog"), x, y, layout.is_phone(size))
      wait(gap)
    }

    expect saved_diary(tab) == before and tab.is_visible("Start a new river?")
    tab.click("Cancel")
    expect tab.texts(css(".year")) == ["Year 13 of 30"] and saved_diary(tab) == before
  }
}

test "one press of Start again starts the river, by finger, mouse or keyboard" {
  way = each("finger", "mouse", "keyboard")
  tab = open_sized(first_plan_after(12), if way == "finger" { (390, 844) } else { (1440, 900) })
  for target in ["New river", "Wild river", "Start again"] {
    match way {
      "finger" => tab.tap(target)
      "mouse" => tab.click(target)
      else => tab.press_in(target, "enter")
    }
  }

  expect tab.texts(css(".year")) == ["Year 1 of 30"] and saved_diary(tab).climate == :wild
}

// A second tap may land this many pixels from the first, and a browser gives a tap to a button that
// it nearly hit.
const slip = 24.0

// Each list has the presses that lead to a question whose yes throws work away.
const ways_to_a_question: List<List<Text>> = [
  ["New river", "Gentle river"],
  ["New river", "Wild river"],
  ["How it ended", "Start a new river", "Gentle river"],
  ["How it ended", "Start a new river", "Wild river"],
  ["Take back last year"],
]

test "in any window, a question's answers come up well clear of the button that raised it" {
  set_time_limit(120s)

  // The one that's added is what a browser's bars leave of the smallest sideways phone.
  sizes = each(layout.phones + [(667, 300)], layout.windows)
  retired = Diary { ..first_plan_after(30), pending: [:schedule(:heron, :may)] }
  tab = open_sized(retired, sizes[0])
  for (width, height) in sizes {
    tab.resize(width, height)
    for presses in ways_to_a_question {
      last = presses[presses.size - 1]
      for target in presses[..presses.size - 1] { tab.click(target) }
      wait(1s)
      pressed = tab.bounding_box(last)
      tab.click(last)
      wait(1s)
      answers = tab.bounding_boxes(css(".confirm button"))
      expect answers.size == 2 and answers.all(answer => are_apart(pressed, answer, slip))
      while tab.count(css("dialog")) > 0 { tab.press("escape") }
    }
  }
}

test "a keeper who picks a river, and at once goes for that dialog's Cancel, doesn't start again" {
  tab = open_sized(first_plan_after(1), each((320, 568), (667, 375), (1440, 900)))
  tab.click("New river")
  cancel = tab.bounding_box("Cancel")
  tab.click("Wild river")
  expect are_apart(cancel, tab.bounding_box("Start again"), slip)
}
