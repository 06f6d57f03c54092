// A wild river's weather. It's all drawn from the seed before the first year, so no order can
// change it.
import random { Rng }
import ./calendar
import ./travels { Delay }
import ./valley { Stretch }

pub table Climate | title: Str {
  gentle          | "Gentle river"
  wild            | "Wild river"
}

pub type Weather = fair | warm | cold | drought | flood(Stretch)

pub fn Weather.title(self) -> Text {
  match self {
    :fair => "Fair"
    :warm => "Warm"
    :cold => "Cold"
    :drought => "Drought"
    :flood(stretch) => "Flood in the {stretch.title}"
  }
}

// How many days late the fish set out.
pub table delay(weather: Weather) -> Delay {
  :warm => -15
  :cold => 15
  else  => 0
}

// How many days it moves their setting out, whether early or late.
pub fn Weather.days_moved(self) -> Int { delay(self).abs() }

// Seven years have two fair, one warm, one cold, one drought, and floods on two stretches.
spec fn is_wild_run(years: [Weather]) -> Bool {
  years.size == 7
    and years.count(it => it == :fair) == 2
    and years.count(it => it == :warm) == 1
    and years.count(it => it == :cold) == 1
    and years.count(it => it == :drought) == 1
    and years.count(it => it is :flood(_)) == 2
    and every stretch: Stretch { years.count(it => it == :flood(stretch)) <= 1 }
}

// The weather of every year, from the first.
pub fn almanac(seed: Int, climate: Climate) -> List<Weather> {
  claim result.size == 30
  claim if climate == :gentle { result.all(it => it == :fair) }
  claim if climate == :wild {
    result[0] == :fair
      and result[1] == :fair
      and is_wild_run(result[2..9])
      and is_wild_run(result[9..16])
      and is_wild_run(result[16..23])
      and is_wild_run(result[23..30])
  }

  if climate == :gentle { return List.filled(calendar.last_year, Weather.fair) }

  // The streams from 1 up are the years' own.
  var rng = random.stream(seed, 0)
  calm: List<Weather> = [:fair, :fair]
  calm + draw_run(edit rng) + draw_run(edit rng) + draw_run(edit rng) + draw_run(edit rng)
}

fn draw_run(edit rng: Rng) -> List<Weather> {
  claim is_wild_run(result)

  flooded = rng.sample(Stretch.all, 2)
  var years: List<Weather> = [
    :fair,
    :fair,
    :warm,
    :cold,
    :drought,
    :flood(flooded[0]),
    :flood(flooded[1]),
  ]
  prove flooded[0] != flooded[1]
  prove is_wild_run(years)
  rng.shuffle(edit years)
  years
}
