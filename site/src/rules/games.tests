// Games that many tests start from. Those that players saved are in saves.tests, and those that an
// automatic keeper plays are in keeper.tests.
import ./diary { Diary }
import ./keeper
import ./river { Order }
import ./weather { Weather }

// A new river starts with this plan, which is Old Landing in May.
pub const first_plan: List<Order> = [:schedule(:landing, :may)]

pub const rest_landing: List<Order> = [:schedule(:landing, none)]

// A gentle river on seed 1, once the first plan has run for so many years.
pub fn first_plan_after(years: Int) -> Diary {
  var game = Diary { seed: 1, pending: first_plan }
  for _ in 0..years { game.close_year() }
  game
}

// A wild river whose year 3 has this weather, as that year begins. It starts with the first plan,
// as a new river does, and each test runs on three such rivers.
pub fn third_year(
  weather: Weather,
  first: List<Order>,
  second: List<Order>,
  pending: List<Order> = [],
) -> Diary {
  seed = keeper.seeds_with(weather)[each(0..3)]
  Diary { seed, climate: :wild, past: [first_plan + first, second], pending }
}
