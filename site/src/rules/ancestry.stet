// How a bed or a mussel came to be where it is.
import ./ledger { Encounter }
import ./river { River }
import ./valley { Reach }

// The rides that led to one of a bed's mussels, or to the bed itself if it has none with this id.
pub fn story(river: River, reach: Reach, id: Size?) -> List<Encounter> {
  // The last ride ends here, and a story is only empty in one of the first three beds.
  claim if result.last() is some(ride) { ride.has_settled(reach, river.year) }
  claim if result.is_empty() and river.beds.has(reach) { reach is :mouth | :landing | :heron }

  // It's the story of the mussel that was asked for, or else of the ride that started the bed.
  claim if river.beds.get(reach) is some(home) {
    match home.mussels.first_where(one => one.id == id) {
      some(asked) => ends_with_ride(result, asked.ride, river)
      none => ends_with_ride(result, home.first_ride, river)
    }
  }

  bed = river.beds.get(reach) else return []
  subject = bed.mussels.first_where(one => one.id == id)
  ride = if subject is some(one) { one.ride } else { bed.first_ride }
  river.ledger.lineage(ride else return [])
}

spec fn ends_with_ride(legs: [Encounter], ride: Size?, river: River) -> Bool {
  at = ride else return legs.is_empty()
  legs.last() == river.ledger.bites.get(at)
}
