// What's still to come in a reach: the young that will grow, and what may stop them.
import ./bed
import ./flood
import ./ledger { Encounter }
import ./river { River, rides_grown, young_a_ride }
import ./valley { Reach }

// Whether the keeper will have retired before the rides of this year are grown.
pub fn is_too_late(year: Int) -> Bool { year > ledger.last_year_to_ride }

fn leaves_young(ride: Encounter, reach: Reach) -> Bool {
  ride.drop()?.reach == reach and not is_too_late(ride.year)
}

// The rides whose larvae are in this reach's gravel, and are due to be grown next year.
fn in_gravel(river: River, reach: Reach) -> List<Encounter> {
  claim result.size == river.ledger.bites.count(bite => {
    not river.is_over()
      and bite.year + 2 == river.year + 1
      and bite.drop()?.reach == reach
      and not flood.is_lost(bite, river.sweeps)
  })

  river.ledger.bites.filter(bite => {
    leaves_young(bite, reach)
      and not bite.has_settled(reach, river.year)
      and not flood.is_lost(bite, river.sweeps)
  })
}

// Those rides, unless this year's flood would take them.
pub fn growing(river: River, reach: Reach) -> List<Encounter> {
  // They're just the rides that running the year will turn into young here.
  claim result.size
    == if river.is_over() or river.is_exposed(reach, river.year) {
      0
    } else {
      rides_grown(reach, river.year + 1, river.ledger.bites, river.sweeps)
    }

  if river.is_exposed(reach, river.year) { [] } else { in_gravel(river, reach) }
}

// How many young this year's flood would take from a reach, before any of this year's rides.
pub fn young_at_risk(river: River, reach: Reach) -> Int {
  claim result
    == if river.is_exposed(reach, river.year) {
      3 * rides_grown(reach, river.year + 1, river.ledger.bites, river.sweeps)
    } else {
      0
    }

  if river.is_exposed(reach, river.year) { in_gravel(river, reach).size * young_a_ride } else { 0 }
}

// The years in the forecast whose floods would sweep this reach.
pub fn floods_ahead(river: River, reach: Reach) -> List<Int> {
  years = List.filled_by(river.forecast().size, ahead => river.year + ahead)
  years.filter(year => river.is_exposed(reach, year))
}

// How many rides ended in this reach too late to grow.
pub fn late_rides(river: River, reach: Reach) -> Int {
  claim result == river.ledger.bites.count(bite => bite.year == 30 and bite.drop()?.reach == reach)

  river.ledger.bites.count(bite => bite.drop()?.reach == reach and is_too_late(bite.year))
}

// Where there's no bed yet, an earlier year's young may have started one, and be its two parents.
fn room_for_young(river: River, reach: Reach, earlier_young: Int) -> Int {
  if river.beds.get(reach) is some(home) { return home.room_for_young() }
  if earlier_young > 0 { bed.capacity - 2 } else { bed.capacity }
}

// How many of the young that are growing in a reach will find room there.
pub fn young_next_year(river: River, reach: Reach) -> Int {
  min(growing(river, reach).size * young_a_ride, room_for_young(river, reach, 0))
}

// Those, and the young that follow a year later from the rides that have ended so far this year,
// unless this year's flood or next year's would take them.
pub fn young_to_come(river: River, reach: Reach, arrivals: [Encounter]) -> Int {
  first = young_next_year(river, reach)
  if river.is_exposed(reach, river.year) or river.is_exposed(reach, river.year + 1) { return first }
  later = arrivals.count(ride => leaves_young(ride, reach)) * young_a_ride
  first + min(later, room_for_young(river, reach, first))
}
