import ./diary { Diary }
import ./games { a_year_on, first_plan, first_plan_after, first_river, river_of }
import ./keeper
import ./river { Order }
import ./saves
import ./weather

fn advice_after(past: [List<Order>], pending: [Order] = []) -> Advice {
  advise(river_of(Diary { seed: 1, past, pending }))
}

test "the advice follows a first game" {
  expect advice_after([]).text.starts_with("Every bed is resting.")
  expect advice_after([], pending: first_plan).text.starts_with("Mussels can’t swim")
  expect advice_after([first_plan]).text.starts_with("You have the grants")
  expect advice_after([first_plan], pending: [:open(:weir)]).text
    .starts_with("Only the trout goes to Snow Well, and no lure")
  expect advice_after([first_plan, []]).reach == :willow
}

test "README.md's example holds whichever seed a first visit draws" (seed: Int) {
  second = river_of(Diary { ..first_plan_after(1), seed })
  expect second.ledger.bites.map(bite => bite.fish.kind) == [:bass, :bass, :bass]
  expect prospects.young_to_come(second, :willow, []) == 9

  third = a_year_on(second)
  expect advise(third).text.starts_with("There’s a new bed at Willow Pool!")
  expect third.beds.get(:willow)?.mussels.size == 9 and third.grants.in_hand() == 5
}

test "a lure that's out when no host is near gets a warning" {
  warning = advice_after([], pending: [:schedule(:heron, :july)])
  expect warning.reach == :heron
    and warning.text.starts_with("No host will bite at Heron Bend in July.")
}

test "a mussel that's named as a ferry's favorite does live there and tempt it" {
  set_time_limit(120s)
  state = river_of(keeper.play(1, 8))
  tip = next_headwater(state)
  bed = state.beds.get(tip.reach else panic("{tip.text}")) else panic("{tip.text}")
  named = bed.mussels.first_where(one => tip.text.contains("likes {one.name()}’s"))
    else panic("{tip.text}")
  expect fish.admirers(named.lure).any(kind => tip.text.starts_with("Only the {kind.name} "))
}

fn urges_an_order(tip: Advice) -> Bool {
  words = ["lure", "month", "passage", "open the way", "parents", "mother", "Pair", "resting"]
  words.any(word => tip.text.contains(word))
}

test "in year 30, whatever state the river is in, the advice urges no order" (seed: Int) {
  set_time_limit(120s)
  idle = Diary { seed, past: List.filled(29, List<Order>()) }
  new_bed = Diary { seed, past: idle.past[2..] + [first_plan, []] }
  for game in [idle, new_bed, keeper.busy_game(seed, 29), saves.too_late(), saves.just_in_time()] {
    state = river_of(Diary { ..game, pending: [] })
    rest = Reach.all.map(reach => Order.schedule(reach, none))
    shut = Barrier.all.map(barrier => Order.shut(barrier))
    for orders in [[], game.pending, rest, shut, rest + first_plan] {
      expect not urges_an_order(advise(diary.obeying(state, orders)))
    }
  }

  expect urges_an_order(advise(river_of(Diary { seed, past: idle.past[1..] })))
}

test "in year 30, the advice still tells of a new bed, of young that will make one, and of a win" {
  idle = List.filled(27, List<Order>())
  expect advice_after(idle + [first_plan, []])
    == Advice { text: "There’s a new bed at Willow Pool!", reach: :willow }

  expect advise(river_of(saves.just_in_time())).text
    == "Young mussels are growing at Fern Spring. Give them one more year."

  won = river_of(keeper.winning_in(29))
  expect advise(a_year_on(won)).text.starts_with("All three headwaters")
}

test "in a drought, the advice is to pump the way to a bed, and not to build a dry passage" {
  seed = List
      .filled_by(99, it => it)
      .first_where(
        it => weather.almanac(it, :wild)[3] == :drought and weather.almanac(it, :wild)[2] == :fair
      )
    else panic("no such river")
  past: List<List<Order>> = [[], [:open(:weir), :schedule(:heron, :may)], [:schedule(:heron, none)]]
  state = river_of(Diary { seed, climate: :wild, past, pending: [:schedule(:mill, :june)] })
  expect advise(state).text
    == "No fish can get to Mill Pond in this drought until you pump the way."
  expect not advise(diary.obeying(state, [:pump(:weir)])).text.starts_with("No fish can get")

  unbuilt = [2, 3].map(years => diary.replay(seed, :wild, List.filled(years, List<Order>())))
  expect unbuilt.map(it => passage_to_build(it) is none) == [false, true]
}

test "young at risk come before any other advice, and each reach that has some is named" {
  set_time_limit(120s)
  game = keeper.busy_game(each(1..=4), 30, climate: :wild)
  var state = first_river(game), warnings = 0
  for orders in game.past {
    state = diary.obeying(state, orders)
    tip = advise(state)
    for reach in Reach.all {
      at_risk = prospects.young_at_risk(state, reach)
      expect tip.text.contains(" {at_risk} young at {reach.title}") == (at_risk > 0)
      if at_risk == 0 { continue }
      warnings += 1
      expect tip.text.ends_with("no grant left for boulders.") == (state.grants.in_hand() == 0)
    }

    state.run_year()
  }

  expect warnings > 0
}
