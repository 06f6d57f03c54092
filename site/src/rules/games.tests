// Games that many tests start from, and the river that any game comes to. Games that players saved
// are in saves.tests, and those that an automatic keeper plays are in keeper.tests.
import ./diary { Diary }
import ./keeper
import ./river { Order, River }
import ./valley { Reach }
import ./weather { Weather }

// A new river starts with this plan, which is Old Landing in May.
pub const first_plan: List<Order> = [:schedule(:landing, :may)]

pub const rest_landing: List<Order> = [:schedule(:landing, none)]

// A gentle river on seed 1, once the first plan has run for so many years.
pub fn first_plan_after(years: Int) -> Diary {
  var game = Diary { seed: 1, pending: first_plan }
  for _ in 0..years { game.close_year() }
  game
}

// A wild river whose year 3 has this weather, as that year begins. It starts with the first plan,
// as a new river does, and each test runs on three such rivers.
pub fn third_year(
  weather: Weather,
  first: List<Order>,
  second: List<Order>,
  pending: List<Order> = [],
) -> Diary {
  seed = keeper.seeds_with(weather)[each(0..3)]
  Diary { seed, climate: :wild, past: [first_plan + first, second], pending }
}

// The river as the page shows it, with the next year's orders given.
pub fn river_of(game: Diary) -> River {
  diary.obeying(diary.replay(game.seed, game.climate, game.past), game.pending)
}

// The river before any of the game's orders, for a test that goes through them itself.
pub fn first_river(game: Diary) -> River { River(game.seed, climate: game.climate) }

pub fn a_year_on(take river: River) -> River {
  river.run_year()
  river
}

// How many mussels are in a reach that weren't there before.
pub fn newcomers(before: River, after: River, reach: Reach) -> Int {
  residents = before.beds.get(reach)?.mussels else []
  (after.beds.get(reach)?.mussels else []).count(one => not residents.has(one))
}
