import ./diary
import ./fish { Fish }
import ./keeper

test "a year's events are in order, and every passenger gets off after its stated days" (
  seed: Int,
) {
  told = events(diary.replay(seed, [[:schedule(:landing, :may)]]), 1)
  expect told.map(event => event.day) == told.map(event => event.day).sorted()
  expect told.size == 6
  for event in told.filter(event => event.outcome == :boarded) {
    arrival = Drop { day: event.day + 30, reach: :willow }
    expect told.has(Event { ..event, day: arrival.day, outcome: :dropped(arrival) })
  }
}

test "larvae are growing for one winter, and then are a new bed for one year" {
  orders: List<List<river.Order>> = [[:schedule(:landing, :may)], [:schedule(:landing, none)], []]
  years = [1, 2, 3].map(count => diary.replay(1, orders[..count]))
  expect years.map(it => growing(it, :willow).size) == [3, 0, 0]
  expect years.map(it => new_beds(it).size) == [0, 1, 0]
  expect founding_year(years[2], :willow) == 3 and founding_year(years[2], :landing) is none
}

test "a fish that turns away at two beds is one wary fish" {
  orders: List<river.Order> = [
    :choose(:mouth, :mother, 3), :schedule(:mouth, :april), :schedule(:landing, :may),
  ]
  state = diary.replay(1, [orders, []])
  refusals = events(state, 2).filter(event => event.outcome == :refused)
  expect refusals.size == 2 and refusals[0].encounter.fish == refusals[1].encounter.fish
  expect tally(state, 2) == "6 rides, 1 fish too wary"
}

test "each figure in a tally counts the things that it names" (seed: Int) {
  set_time_limit(120s)
  state = diary.replay(seed, keeper.busy_game(seed, 8).past)
  for year in 1..state.year {
    bites = state.book.bites.filter(bite => bite.year == year)
    rides = bites.count(bite => bite.fish.kind.is_host())
    refusals = state.looks.filter(look => look.encounter.year == year and look.verdict == :too_wary)
    wary = Fish.all.count(one => refusals.any(look => look.encounter.fish == one))

    figures = tally(state, year).words().list().filter_map(word => word.to_int())
    expect figures == [rides] + [bites.size - rides, wary].filter(figure => figure > 0)
  }
}

test "a bed that's still to appear has room for twelve of its first young, and ten of the next" {
  orders: List<river.Order> = [:schedule(:landing, :may), :schedule(:heron, :may)]
  arrivals = growing(diary.replay(1, [orders, []]), :willow)
  expect arrivals.size == 6 and young_to_come(diary.replay(1, [orders]), :willow, arrivals) == 22
}
