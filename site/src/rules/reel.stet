// A year that has already been decided, being shown a little at a time.
import ./calendar
import ./chronicle { Event, Flood }
import ./fish { Fish }
import ./ledger { Encounter }

const first_day = 45.0
const last_day = 345.0

// Time slows down while there are passengers to watch.
const days_a_second = 75.0
const days_a_second_with_passengers = 22.0

const seconds_of_flood = 3.5

// `time` is in days, and `pause` is the seconds left to dwell on the latest event. `coming` is the
// year's flood until it has come, and `flood` from then on.
pub type Reel {
  events: List<Event>,
  pub readonly told: List<Event> = [],
  pub readonly time: F64 = first_day,
  pause: F64 = 0.0,
  coming: Flood?,
  pub readonly flood: Flood? = none,
}

pub fn Reel.new(take events: List<Event>, take flood: Flood? = none) -> Reel {
  Reel { events, coming: flood }
}

pub fn Reel.is_finished(self) -> Bool { @time >= last_day }

pub fn Reel.today(self) -> calendar.Day { @time.to_int_clamped(0, calendar.days_in_year - 1) }

// The fish that have larvae on their gills, once for each brood.
pub fn Reel.carriers(self) -> List<Fish> {
  @events[@told.size..]
    .filter(event => event.outcome is :dropped(_))
    .filter(event => @told.any(earlier => earlier.encounter == event.encounter))
    .map(event => event.encounter.fish)
}

pub fn Reel.arrivals(self) -> List<Encounter> {
  @told.filter(event => event.outcome is :dropped(_)).map(event => event.encounter)
}

table dwell(outcome: chronicle.Outcome) -> F64 {
  :boarded or :wasted => 1.5
  :refused            => 1.2
  :dropped(_)         => 0.35
}

pub fn Reel.advance(edit self, seconds: F64) {
  if @pause > 0.0 {
    @pause -= seconds
    return
  }

  @time += seconds
    * if @carriers().is_empty() { days_a_second } else { days_a_second_with_passengers }
  if @events.get(@told.size) is some(next) and F64(next.day) <= @time {
    @time = F64(next.day)
    @pause = dwell(next.outcome)
    @told.push(next)
  } else if @coming is not none and F64(calendar.flood_day) <= @time {
    @time = F64(calendar.flood_day)
    @pause = seconds_of_flood
    @flood = @coming.take()
  }
}
