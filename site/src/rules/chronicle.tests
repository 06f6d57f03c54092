import ./diary
import ./fish { Fish }
import ./games { a_year_on, first_river, newcomers, river_of }
import ./keeper
import ./weather

test "a year's events are in order, and every passenger gets off after its stated days" (
  seed: Int,
) {
  told = events(diary.replay(seed, :gentle, [[:schedule(:landing, :may)]]), 1)
  expect told.map(event => event.day) == told.map(event => event.day).sorted()
  expect told.size == 6
  for event in told.filter(event => event.outcome == :boarded) {
    arrival = Drop { day: event.day + 30, reach: :willow }
    expect told.has(Event { ..event, day: arrival.day, outcome: :dropped(arrival) })
  }
}

test "larvae are growing for one winter, and then are a new bed for one year" {
  orders: List<List<river.Order>> = [[:schedule(:landing, :may)], [:schedule(:landing, none)], []]
  years = [1, 2, 3].map(count => diary.replay(1, :gentle, orders[..count]))
  expect years.map(it => growing(it, :willow).size) == [3, 0, 0]
  expect years.map(it => new_beds(it).size) == [0, 1, 0]
  expect founding_year(years[2], :willow) == 3 and founding_year(years[2], :landing) is none
}

test "a fish that turns away at two beds is one wary fish" {
  orders: List<river.Order> = [
    :choose(:mouth, :mother, 3), :schedule(:mouth, :april), :schedule(:landing, :may),
  ]
  state = diary.replay(1, :gentle, [orders, []])
  refusals = events(state, 2).filter(event => event.outcome == :refused)
  expect refusals.size == 2 and refusals[0].encounter.fish == refusals[1].encounter.fish
  expect tally(state, 2) == "6 rides, 1 fish too wary"
}

test "each figure in a tally counts the things that it names" (seed: Int) {
  set_time_limit(120s)
  state = river_of(keeper.busy_game(seed, 8))
  for year in 1..state.year {
    bites = state.ledger.bites.filter(bite => bite.year == year)
    rides = bites.count(bite => bite.fish.kind.is_host())
    refusals = state.looks.filter(look => look.encounter.year == year and look.verdict == :too_wary)
    wary = Fish.all.count(one => refusals.any(look => look.encounter.fish == one))

    figures = tally(state, year).words().list().filter_map(word => word.to_int())
    expect figures == [rides] + [bites.size - rides, wary].filter(figure => figure > 0)
  }
}

test "a bed that's still to appear has room for twelve of its first young, and ten of the next" {
  orders: List<river.Order> = [:schedule(:landing, :may), :schedule(:heron, :may)]
  arrivals = growing(diary.replay(1, :gentle, [orders, []]), :willow)
  expect arrivals.size == 6
    and young_to_come(diary.replay(1, :gentle, [orders]), :willow, arrivals) == 22
}

test "on a wild river, the young that are promised come, and those at risk are what boulders would save" {
  set_time_limit(120s)
  game = keeper.busy_game(each(1..=8), 30, climate: :wild, keeps: each(false, true))
  var now = first_river(game)
  for orders in game.past {
    now = diary.obeying(now, orders)
    next = a_year_on(now)
    later = a_year_on(next)
    arrivals = next.ledger.bites[now.ledger.bites.size..]
    for reach in Reach.all {
      first = newcomers(now, next, reach)
      expect young_next_year(now, reach) == first
      expect young_to_come(now, reach, arrivals) == first + newcomers(next, later, reach)
      if not now.can_shelter(reach) { continue }
      saved = growing(diary.obeying(now, [:shelter(reach)]), reach).size - growing(now, reach).size
      expect young_at_risk(now, reach) == 3 * saved
    }

    now = next
  }
}

test "a stretch that floods two years running loses each ride's young just once" {
  seed = List.filled_by(5000, it => it).first_where(it => {
    weather.almanac(it, :wild)[8..10] == [:flood(:millstream), :flood(:millstream)]
  }) else panic("no such river")

  rides: List<List<river.Order>> = [[:schedule(:landing, :may)], []]
  state = diary.replay(seed, :wild, List.filled(8, List<river.Order>()) + rides)
  for year in [9, 10] { expect tally(state, year) == "3 rides, flood took 9 young" }
}

test "over a whole wild game, each loss to a flood is told just once" {
  set_time_limit(120s)
  state = river_of(keeper.busy_game(each(1..=8), 30, climate: :wild))
  rides = state.ledger.bites.filter(bite => bite.fish.kind.is_host())
  losses = List.filled_by(30, at => flood_of(state, at + 1)?.losses else []).flat_map(it => it)
  lost = rides.count(ride => flood.is_lost(ride, state.sweeps))
  expect lost > 0 and losses.sum(it => it.young) == 3 * lost

  // A mussel that a flood took is named once, and is never seen again.
  taken = losses.flat_map(it => it.mussels)
  expect Set.of(taken).size == taken.size
  expect state.beds.values().all(bed => not bed.mussels.any(one => taken.has(one)))
}
