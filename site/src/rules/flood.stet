// What a flood takes from the reaches that it sweeps.
import ./bed { Bed }
import ./calendar { Year }
import ./ledger { Encounter }
import ./mussel { Mussel }
import ./valley { Reach }

// A flood going through one reach that had no boulders, at the end of `year`. `mussels` are the
// grown ones that it took.
pub data Sweep { year: Year, reach: Reach, mussels: List<Mussel> }

// Whether a ride's young were in this reach's gravel, and not yet grown, when the flood came.
pub fn Sweep.catches(self, ride: Encounter) -> Bool {
  claim result == (ride.drop()?.reach == @reach and (ride.year == @year or ride.year == @year - 1))

  ride.year <= @year < ride.year + ledger.years_to_grow and ride.drop()?.reach == @reach
}

pub fn is_lost(ride: Encounter, sweeps: [Sweep]) -> Bool { sweeps.any(it => it.catches(ride)) }

// Each swept bed has just its parents left, and every other bed is as it was.
pub spec fn is_swept(beds: Map<Reach, Bed>, before: Map<Reach, Bed>, reaches: [Reach]) -> Bool {
  every reach: Reach {
    match (before.get(reach), beds.get(reach)) {
      (some(earlier), some(bed)) => if reaches.has(reach) {
        bed.is_remnant_of(earlier)
      } else {
        bed == earlier
      }
      (none, none) => true
      else => false
    }
  }
}

pub fn sweep(edit beds: Map<Reach, Bed>, reaches: [Reach], year: Year) -> List<Sweep> {
  proved require reaches.all_distinct(reach => reach)
  claim is_swept(beds, old beds, reaches) and beds.size == old beds.size
  claim result.size == reaches.size
  claim every at, done in result {
    done.year == year
      and done.reach == reaches[at]
      and done.mussels == ((old beds).get(done.reach)?.others() else [])
  }

  var sweeps = List<Sweep>()
  for reach in reaches {
    mussels = beds.get(reach)?.others() else []
    sweeps.push(Sweep { year, reach, mussels })
    if edit beds.get(reach) is some(bed) { bed.lose_all_but_parents() }
  }

  sweeps
}
