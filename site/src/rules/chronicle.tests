import ./diary
import ./fish { Fish }
import ./games { river_of }
import ./keeper
import ./weather

test "a year's events are in order, and every passenger gets off after its stated days" (
  seed: Int,
) {
  told = events(diary.replay(seed, :gentle, [[:schedule(:landing, :may)]]), 1)
  expect told.map(event => event.day) == told.map(event => event.day).sorted()
  expect told.size == 6
  for event in told.filter(event => event.outcome == :boarded) {
    arrival = Drop { day: event.day + 30, reach: :willow }
    expect told.has(Event { ..event, day: arrival.day, outcome: :dropped(arrival) })
  }
}

test "a fish that turns away at two beds is one wary fish" {
  orders: List<river.Order> = [
    :choose(:mouth, :mother, 3), :schedule(:mouth, :april), :schedule(:landing, :may),
  ]
  state = diary.replay(1, :gentle, [orders, []])
  refusals = events(state, 2).filter(event => event.outcome == :refused)
  expect refusals.size == 2 and refusals[0].encounter.fish == refusals[1].encounter.fish
  expect tally(state, 2) == "6 rides, 1 fish too wary"
}

test "each figure in a tally counts the things that it names" (seed: Int) {
  set_time_limit(120s)
  state = river_of(keeper.busy_game(seed, 8))
  for year in 1..state.year {
    bites = state.ledger.bites.filter(bite => bite.year == year)
    rides = bites.count(bite => bite.fish.kind.is_host())
    refusals = state.looks.filter(look => look.encounter.year == year and look.verdict == :too_wary)
    wary = Fish.all.count(one => refusals.any(look => look.encounter.fish == one))

    figures = tally(state, year).words().list().filter_map(word => word.to_int())
    expect figures == [rides] + [bites.size - rides, wary].filter(figure => figure > 0)
  }
}

test "a stretch that floods two years running loses each ride's young just once" {
  seed = List.filled_by(5000, it => it).first_where(it => {
    weather.almanac(it, :wild)[8..10] == [:flood(:millstream), :flood(:millstream)]
  }) else panic("no such river")

  rides: List<List<river.Order>> = [[:schedule(:landing, :may)], []]
  state = diary.replay(seed, :wild, List.filled(8, List<river.Order>()) + rides)
  for year in [9, 10] { expect tally(state, year) == "3 rides, flood took 9 young" }
}

test "over a whole wild game, each loss to a flood is told just once" {
  set_time_limit(120s)
  state = river_of(keeper.busy_game(each(1..=8), 30, climate: :wild))
  rides = state.ledger.bites.filter(bite => bite.fish.kind.is_host())
  losses = List.filled_by(30, at => flood_of(state, at + 1)?.losses else []).flat_map(it => it)
  lost = rides.count(ride => flood.is_lost(ride, state.sweeps))
  expect lost > 0 and losses.sum(it => it.young) == 3 * lost

  // A mussel that a flood took is named once, and is never seen again.
  taken = losses.flat_map(it => it.mussels)
  expect Set.of(taken).size == taken.size
  expect state.beds.values().all(bed => not bed.mussels.any(one => taken.has(one)))
}
