import test_tabs { css, wait }
import ./helpers { open_sized }
import ./layout { lies_in, window_box }
import ./rules/diary { Diary }
import ./rules/games { first_plan_after }
import ./rules/keeper

with test_tabs

// A game, and the controls that open its dialogs, each with as much to say as it ever has.
fn game_and_openers() -> (Diary, List<Text>) {
  match each("drought", "won", "retired") {
    "drought" => (
      Diary { seed: keeper.seeds_with(:drought)[0], climate: :wild, past: [[], []] },
      ["How to play", "Logbook", "New river", "Mill Weir, shut", "Quarry Falls, shut"],
    )
    "won" => (keeper.play(0, 30, climate: :wild), ["See your win"])
    else => (Diary { ..first_plan_after(30), climate: :wild }, ["How it ended"])
  }
}

test "in any window, every dialog opens at its top, with its headline and the focus in view" {
  set_time_limit(120s)
  sizes = each(layout.phones, layout.windows)
  (game, openers) = game_and_openers()
  tab = open_sized(game, sizes[0])
  for size in sizes {
    tab.resize(size.0, size.1)
    for opener in openers {
      tab.press_in(opener, "enter")
      wait(1s)
      dialog = tab.bounding_box(css("dialog"))
      expect lies_in(dialog, window_box(size))
      shown = tab.bounding_boxes(css("dialog :is(h2, .result, :focus)"))
      expect shown.size >= 2 and shown.all(part => lies_in(part, dialog))

      // The headline is just the dialog's padding below its edge, give or take a button beside it.
      expect 24.0 <= shown[0].y - dialog.y <= 40.0
      tab.press("escape")
    }
  }
}
