// A wild river's forecast, above the map.
import icons { Icon }
import ../rules/river { River }
import ../rules/weather { Weather }

fn effect(weather: Weather) -> Text {
  match weather {
    :fair => "Fish travel as usual"
    :warm => "Fish set out {weather.days_moved()} days early"
    :cold => "Fish set out {weather.days_moved()} days late"
    :drought => "Passages need pumps"
    :flood(_) => "At the year’s end"
  }
}

pub view WeatherStrip(river: River) {
  years = river.forecast()

  if years.is_empty() { return }

  <ol class="forecast" aria-label="Forecast">
    for ahead, expected in years key ahead {
      <li class="sheet" class.hazard={expected is :drought | :flood(_)} aria-current={ahead == 0}>
        <WeatherIcon weather={expected}/>
        <span class="forecast-year">"Year {river.year + ahead}"</span>
        <b>{expected.title()}</b>
        <small>{effect(expected)}</small>
      </li>
    }
  </ol>
}

view WeatherIcon(weather: Weather) {
  <Icon
    name={match weather {
      :fair => icons.cloud_sun
      :warm => icons.thermometer_sun
      :cold => icons.snowflake
      :drought => icons.droplet_off
      :flood(_) => icons.waves
    }}
  />
}
