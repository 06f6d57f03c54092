// What happened in a year, in order and in words.
import ./calendar { Day }
import ./flood { Sweep }
import ./ledger { Drop, Encounter }
import ./mussel { Mussel }
import ./river { River, young_a_ride }
import ./valley { Reach, Stretch }

pub type Outcome = boarded | wasted | refused | dropped(Drop)

pub data Event { day: Day, encounter: Encounter, outcome: Outcome }

// A fish that the lure didn't tempt at all isn't worth a line.
pub fn events(river: River, year: Int) -> List<Event> {
  var found = List<Event>()
  for look in river.looks {
    encounter = look.encounter
    if encounter.year != year { continue }
    match (look.verdict, encounter.drop()) {
      (:not_tempted, _) => continue
      (:too_wary, _) => found.push(Event { day: encounter.day, encounter, outcome: :refused })
      (:bites, none) => found.push(Event { day: encounter.day, encounter, outcome: :wasted })
      (:bites, some(drop)) => {
        found.push(Event { day: encounter.day, encounter, outcome: :boarded })
        found.push(Event { day: drop.day, encounter, outcome: :dropped(drop) })
      }
    }
  }

  found.sorted_by(event => event.day)
}

pub fn Event.sentence(self) -> Text {
  fish = @encounter.fish.full_title()
  lure = "{@encounter.mother.name()}’s lure at {@encounter.reach().title}"
  match @outcome {
    :boarded => "{fish} bites {lure}, and takes on passengers."
    :wasted => "{fish} bites {lure}, but is no host. The brood dies."
    :refused => "{fish} has been fooled before, and turns away from {lure}."
    :dropped(drop) =>
      "{@encounter.mother.name()}’s larvae drop off {@encounter.fish.title} at {drop.reach.title}."
  }
}

// What a flood took from one reach.
pub data Loss { key reach: Reach, mussels: List<Mussel>, young: Int }

// `losses` leaves out the reaches that lost nothing.
pub data Flood { stretch: Stretch, losses: List<Loss> }

// The flood of a year that has been run, if it had one.
pub fn flood_of(river: River, year: Int) -> Flood? {
  :flood(stretch) = river.weather_in(year) else return none
  losses = river.sweeps.filter(sweep => sweep.year == year).map(sweep => loss(river, sweep))
  Flood { stretch, losses: losses.filter(it => it.young > 0 or not it.mussels.is_empty()) }
}

// A stretch may flood two years running, and the second can't take what the first already has.
fn loss(river: River, sweep: Sweep) -> Loss {
  earlier = river.sweeps.filter(other => other.year < sweep.year)
  rides = river.ledger.bites.count(bite => sweep.catches(bite) and not flood.is_lost(bite, earlier))
  Loss { reach: sweep.reach, mussels: sweep.mussels, young: rides * young_a_ride }
}

// Such as "7 mussels and 9 young", or "nothing".
pub fn toll(losses: [Loss]) -> Text {
  (grown, young) = (losses.sum(it => it.mussels.size), losses.sum(it => it.young))
  var parts = List<Text>()
  if grown > 0 { parts.push(grown.with_noun("mussel", "mussels")) }
  if young > 0 { parts.push("{young} young") }
  if parts.is_empty() { "nothing" } else { parts.join(" and ") }
}

pub fn Loss.names(self) -> List<Text> { @mussels.map(one => one.name()) }

pub const names_label = "Grown: "

// Its toll, which ends a sentence if there are names to follow.
pub fn Loss.opening(self) -> Text {
  if @mussels.is_empty() { toll([self]) } else { "{toll([self])}. " }
}

// Such as "2 mussels and 9 young. Grown: Yarrow, Iris".
pub fn Loss.details(self) -> Text {
  if @mussels.is_empty() { @opening() } else { "{@opening()}{names_label}{@names().join(", ")}" }
}

// Such as "3 rides, 1 brood lost".
pub fn tally(river: River, year: Int) -> Text {
  told = events(river, year)
  wasted = told.count(it => it.outcome == :wasted)

  // One fish may turn away at several beds.
  wary = Set.of(told.filter(it => it.outcome == :refused).map(it => it.encounter.fish)).size
  var text = told.count(it => it.outcome == :boarded).with_noun("ride", "rides")
  if wasted > 0 { text.add(", {wasted.with_noun("brood", "broods")} lost") }
  if wary > 0 { text.add(", {wary} fish too wary") }
  losses = flood_of(river, year)?.losses else []
  if not losses.is_empty() { text.add(", flood took {toll(losses)}") }
  text
}
