// When each bed appeared, and when the game was won.
import ./ledger
import ./river { River }
import ./valley { Reach }

// The beds that appeared at the start of this year.
pub fn new_beds(river: River) -> List<Reach> {
  river.beds.keys().filter(reach => founding_year(river, reach) == river.year)
}

// It's none for a reach that has no bed, or has always had one.
pub fn founding_year(river: River, reach: Reach) -> Int? {
  ride = try river.beds.get(reach)?.first_ride
  river.ledger.bites[ride].year + ledger.years_to_grow
}

// The year in which the last of the headwaters got its bed.
pub fn winning_year(river: River) -> Int? {
  if not river.is_won() { return none }
  valley.headwaters.filter_map(reach => founding_year(river, reach)).max()
}
