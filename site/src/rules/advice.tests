import ./diary
import ./keeper
import ./river { Order }

const in_may: List<Order> = [:schedule(:landing, :may)]

fn advice_after(past: [List<Order>], pending: [Order] = []) -> Advice {
  advise(diary.obeying(diary.replay(1, past), pending))
}

test "the advice follows a first game" {
  expect advice_after([]).text.starts_with("Every bed is resting.")
  expect advice_after([], pending: in_may).text.starts_with("Mussels can’t swim")
  expect advice_after([in_may]).text.starts_with("You have the grants")
  expect advice_after([in_may], pending: [:open(:weir)]).text
    .starts_with("Only the trout goes to Snow Well, and no lure")
  expect advice_after([in_may, []]).reach == :willow
}

test "a lure that's out when no host is near gets a warning" {
  warning = advice_after([], pending: [:schedule(:heron, :july)])
  expect warning.reach == :heron
    and warning.text.starts_with("No host will bite at Heron Bend in July.")
}

test "a mussel that's named as a ferry's favorite does live there and tempt it" {
  set_time_limit(120s)
  game = keeper.play(1, 8)
  state = diary.replay(1, game.past)
  tip = next_headwater(state)
  bed = state.beds.get(tip.reach else panic("{tip.text}")) else panic("{tip.text}")
  named = bed.mussels.first_where(one => tip.text.contains("likes {one.name()}’s"))
    else panic("{tip.text}")
  expect fish.admirers(named.lure).any(kind => tip.text.starts_with("Only the {kind.name} "))
}
