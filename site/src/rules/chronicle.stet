// What happened in a year, in order and in words.
import ./bed
import ./calendar { Day }
import ./flood { Sweep }
import ./ledger { Drop, Encounter }
import ./mussel { Mussel }
import ./river { River, rides_grown, young_a_ride }
import ./valley { Reach, Stretch }

pub type Outcome = boarded | wasted | refused | dropped(Drop)

pub data Event { day: Day, encounter: Encounter, outcome: Outcome }

// A fish that the lure didn't tempt at all isn't worth a line.
pub fn events(river: River, year: Int) -> List<Event> {
  var found = List<Event>()
  for look in river.looks {
    encounter = look.encounter
    if encounter.year != year { continue }
    match (look.verdict, encounter.drop()) {
      (:not_tempted, _) => continue
      (:too_wary, _) => found.push(Event { day: encounter.day, encounter, outcome: :refused })
      (:bites, none) => found.push(Event { day: encounter.day, encounter, outcome: :wasted })
      (:bites, some(drop)) => {
        found.push(Event { day: encounter.day, encounter, outcome: :boarded })
        found.push(Event { day: drop.day, encounter, outcome: :dropped(drop) })
      }
    }
  }

  found.sorted_by(event => event.day)
}

pub fn Event.sentence(self) -> Text {
  fish = @encounter.fish.full_title()
  lure = "{@encounter.mother.name()}’s lure at {@encounter.reach().title}"
  match @outcome {
    :boarded => "{fish} bites {lure}, and takes on passengers."
    :wasted => "{fish} bites {lure}, but is no host. The brood dies."
    :refused => "{fish} has been fooled before, and turns away from {lure}."
    :dropped(drop) =>
      "{@encounter.mother.name()}’s larvae drop off {@encounter.fish.title} at {drop.reach.title}."
  }
}

// What a flood took from one reach.
pub data Loss { key reach: Reach, mussels: List<Mussel>, young: Int }

// `losses` leaves out the reaches that lost nothing.
pub data Flood { stretch: Stretch, losses: List<Loss> }

// The flood of a year that has been run, if it had one.
pub fn flood_of(river: River, year: Int) -> Flood? {
  :flood(stretch) = river.weather_in(year) else return none
  losses = river.sweeps.filter(sweep => sweep.year == year).map(sweep => loss(river, sweep))
  Flood { stretch, losses: losses.filter(it => it.young > 0 or not it.mussels.is_empty()) }
}

// A stretch may flood two years running, and the second can't take what the first already has.
fn loss(river: River, sweep: Sweep) -> Loss {
  earlier = river.sweeps.filter(other => other.year < sweep.year)
  rides = river.ledger.bites.count(bite => sweep.catches(bite) and not flood.is_lost(bite, earlier))
  Loss { reach: sweep.reach, mussels: sweep.mussels, young: rides * young_a_ride }
}

// Such as "7 mussels and 9 young", or "nothing".
pub fn toll(losses: [Loss]) -> Text {
  (grown, young) = (losses.sum(it => it.mussels.size), losses.sum(it => it.young))
  var parts = List<Text>()
  if grown > 0 { parts.push(grown.with_noun("mussel", "mussels")) }
  if young > 0 { parts.push("{young} young") }
  if parts.is_empty() { "nothing" } else { parts.join(" and ") }
}

// Such as "2 mussels and 9 young. Grown: Yarrow, Iris".
pub fn Loss.details(self) -> Text {
  names = @mussels.map(one => one.name()).join(", ")
  if names.is_empty() { toll([self]) } else { "{toll([self])}. Grown: {names}" }
}

// Such as "3 rides, 1 brood lost".
pub fn tally(river: River, year: Int) -> Text {
  told = events(river, year)
  wasted = told.count(it => it.outcome == :wasted)

  // One fish may turn away at several beds.
  wary = Set.of(told.filter(it => it.outcome == :refused).map(it => it.encounter.fish)).size
  var text = told.count(it => it.outcome == :boarded).with_noun("ride", "rides")
  if wasted > 0 { text.add(", {wasted.with_noun("brood", "broods")} lost") }
  if wary > 0 { text.add(", {wary} fish too wary") }
  losses = flood_of(river, year)?.losses else []
  if not losses.is_empty() { text.add(", flood took {toll(losses)}") }
  text
}

// Whether the keeper will have retired before the rides of this year are grown.
pub fn is_too_late(year: Int) -> Bool { year > ledger.last_year_to_ride }

fn leaves_young(ride: Encounter, reach: Reach) -> Bool {
  ride.drop()?.reach == reach and not is_too_late(ride.year)
}

// The rides whose larvae are in this reach's gravel, and are due to be grown next year.
fn in_gravel(river: River, reach: Reach) -> List<Encounter> {
  claim result.size == river.ledger.bites.count(bite => {
    not river.is_over()
      and bite.year + 2 == river.year + 1
      and bite.drop()?.reach == reach
      and not flood.is_lost(bite, river.sweeps)
  })

  river.ledger.bites.filter(bite => {
    leaves_young(bite, reach)
      and not bite.has_settled(reach, river.year)
      and not flood.is_lost(bite, river.sweeps)
  })
}

// Those rides, unless this year's flood would take them.
pub fn growing(river: River, reach: Reach) -> List<Encounter> {
  // They're just the rides that running the year will turn into young here.
  claim result.size
    == if river.is_over() or river.is_exposed(reach, river.year) {
      0
    } else {
      rides_grown(reach, river.year + 1, river.ledger.bites, river.sweeps)
    }

  if river.is_exposed(reach, river.year) { [] } else { in_gravel(river, reach) }
}

// How many young this year's flood would take from a reach, before any of this year's rides.
pub fn young_at_risk(river: River, reach: Reach) -> Int {
  claim result
    == if river.is_exposed(reach, river.year) {
      3 * rides_grown(reach, river.year + 1, river.ledger.bites, river.sweeps)
    } else {
      0
    }

  if river.is_exposed(reach, river.year) { in_gravel(river, reach).size * young_a_ride } else { 0 }
}

// The years in the forecast whose floods would sweep this reach.
pub fn floods_ahead(river: River, reach: Reach) -> List<Int> {
  years = List.filled_by(river.forecast().size, ahead => river.year + ahead)
  years.filter(year => river.is_exposed(reach, year))
}

// How many rides ended in this reach too late to grow.
pub fn late_rides(river: River, reach: Reach) -> Int {
  claim result == river.ledger.bites.count(bite => bite.year == 30 and bite.drop()?.reach == reach)

  river.ledger.bites.count(bite => bite.drop()?.reach == reach and is_too_late(bite.year))
}

// Where there's no bed yet, an earlier year's young may have started one, and be its two parents.
fn room_for_young(river: River, reach: Reach, earlier_young: Int) -> Int {
  if river.beds.get(reach) is some(home) { return home.room_for_young() }
  if earlier_young > 0 { bed.capacity - 2 } else { bed.capacity }
}

// How many of the young that are growing in a reach will find room there.
pub fn young_next_year(river: River, reach: Reach) -> Int {
  min(growing(river, reach).size * young_a_ride, room_for_young(river, reach, 0))
}

// Those, and the young that follow a year later from the rides that have ended so far this year,
// unless this year's flood or next year's would take them.
pub fn young_to_come(river: River, reach: Reach, arrivals: [Encounter]) -> Int {
  first = young_next_year(river, reach)
  if river.is_exposed(reach, river.year) or river.is_exposed(reach, river.year + 1) { return first }
  later = arrivals.count(ride => leaves_young(ride, reach)) * young_a_ride
  first + min(later, room_for_young(river, reach, first))
}

// The beds that appeared at the start of this year.
pub fn new_beds(river: River) -> List<Reach> {
  river.beds.keys().filter(reach => founding_year(river, reach) == river.year)
}

// It's none for a reach that has no bed, or has always had one.
pub fn founding_year(river: River, reach: Reach) -> Int? {
  ride = try river.beds.get(reach)?.first_ride
  river.ledger.bites[ride].year + ledger.years_to_grow
}

// The year in which the last of the headwaters got its bed.
pub fn winning_year(river: River) -> Int? {
  if not river.is_won() { return none }
  valley.headwaters.filter_map(reach => founding_year(river, reach)).max()
}

spec fn ends_with_ride(legs: [Encounter], ride: Size?, river: River) -> Bool {
  at = ride else return legs.is_empty()
  legs.last() == river.ledger.bites.get(at)
}

// The rides that led to one of a bed's mussels, or to the bed itself if it has none with this id.
pub fn story(river: River, reach: Reach, id: Size?) -> List<Encounter> {
  // The last ride ends here, and a story is only empty in one of the first three beds.
  claim if result.last() is some(ride) { ride.has_settled(reach, river.year) }
  claim if result.is_empty() and river.beds.has(reach) { reach is :mouth | :landing | :heron }

  // It's the story of the mussel that was asked for, or else of the ride that started the bed.
  claim if river.beds.get(reach) is some(home) {
    match home.mussels.first_where(one => one.id == id) {
      some(asked) => ends_with_ride(result, asked.ride, river)
      none => ends_with_ride(result, home.first_ride, river)
    }
  }

  bed = river.beds.get(reach) else return []
  subject = bed.mussels.first_where(one => one.id == id)
  ride = if subject is some(one) { one.ride } else { bed.first_ride }
  river.ledger.lineage(ride else return [])
}
