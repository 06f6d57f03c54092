import ./diary
import ./keeper
import ./river { River }

test "any year from the third can have any weather, and a flood on any stretch" {
  almanacs = List.filled_by(300, seed => almanac(seed, :wild))
  for at in 0..30 {
    expect Set.of(almanacs.map(years => years[at])).size == if at < 2 { 1 } else { 8 }
  }

  expect Set.of(almanacs).size == 300
}

test "the forecast has this year and the next two, up to year 30, whatever is ordered" (seed: Int) {
  set_time_limit(120s)
  years = almanac(seed, :wild)
  var state = River(seed, climate: :wild), rng = random.new(seed)
  for year in 1..=30 {
    if year % 3 == 0 {
      state = diary.obeying(state, keeper.meddling_orders(state, edit rng))
    }

    expect state.forecast() == years[year - 1..min(year + 2, 30)]
    expect state.weather() == years[year - 1]
    state.run_year()
  }

  expect state.forecast().is_empty() and state.weather() == :fair
}

expect River(1).forecast().is_empty()
