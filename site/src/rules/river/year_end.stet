// The end of a year, when a flood may come and the young of earlier rides are grown.
part of river

// How many of a brood live to be grown.
pub const young_a_ride = 3

// Any flood sweeps the `exposed` reaches, and only then are last year's young grown.
fn end_year(
  edit beds: Map<Reach, Bed>,
  edit sweeps: List<Sweep>,
  exposed: [Reach],
  bites: [Encounter],
  year: Year,
  edit next_id: Size,
  edit rng: Rng,
) {
  proved require year <= calendar.last_year and exposed.all_distinct(reach => reach)
  proved require every reach, bed in beds { is_traced(bed, reach, year, bites) }
  proved require has_ids_below(beds, next_id)
  proved require has_no_lost_young(beds, bites, sweeps)
  claim every reach, bed in beds { is_traced(bed, reach, year + 1, bites) }
  claim has_ids_below(beds, next_id)
  claim has_no_lost_young(beds, bites, sweeps)
  claim every reach, _ in old beds { beds.has(reach) }
  claim beds.size >= old beds.size and preserves_plans(beds, old beds)
  claim preserves_kept_mussels(beds, old beds, exposed)
  claim (old sweeps).is_prefix_of(sweeps)
  claim every sweep in sweeps[(old sweeps.size)..] {
    sweep.year == year
      and exposed.has(sweep.reach)
      and sweep.mussels == ((old beds).get(sweep.reach)?.others() else [])
  }

  claim every reach in exposed {
    sweeps.any(sweep => sweep.year == year and sweep.reach == reach)
  }

  claim every reach: Reach {
    before = headcount(old beds, reach)
    headcount(beds, reach)
      == if exposed.has(reach) {
        min(before, 2)
      } else {
        min(before + 3 * rides_grown(reach, year + 1, bites, sweeps), 12)
      }
  }

  claim every bite in bites {
    if bite.year + 1 == year and bite.drop() is some(drop) {
      beds.has(drop.reach) or flood.is_lost(bite, sweeps)
    }
  }

  sweeps.append(flood.sweep(edit beds, exposed, year))
  proof remnants_are_sound(beds, old beds, exposed, year, next_id, bites, sweeps, old sweeps)
  prove every reach in exposed {
    sweeps.any(sweep => sweep.year == year and sweep.reach == reach)
  }

  prove every reach in exposed { rides_grown(reach, year + 1, bites, sweeps) == 0 }
  settle(edit beds, bites, sweeps, year + 1, edit next_id, edit rng)
}

spec fn preserves_plans(beds: Map<Reach, Bed>, before: Map<Reach, Bed>) -> Bool {
  every reach, bed in beds {
    match before.get(reach) {
      some(earlier) => bed.has_plan_of(earlier) and bed.first_ride == earlier.first_ride
      none => bed.month is none
    }
  }
}

// Every kept mussel is still in its bed and kept, unless it was in a `swept` reach and no parent.
// No other mussel has become kept.
spec fn preserves_kept_mussels(
  beds: Map<Reach, Bed>,
  before: Map<Reach, Bed>,
  swept: [Reach],
) -> Bool {
  every reach, bed in beds {
    match before.get(reach) {
      some(earlier) => bed.kept.all(one => earlier.kept.has(one)) and every one in earlier.kept {
        (bed.mussels.has(one) and bed.kept.has(one))
          or (swept.has(reach) and one != earlier.mother and one != earlier.father)
      }
      none => bed.kept.is_empty()
    }
  }
}

// A flood only removes mussels, and catches no ride whose young are already grown.
proof fn remnants_are_sound(
  beds: Map<Reach, Bed>,
  before: Map<Reach, Bed>,
  exposed: [Reach],
  year: Year,
  next_id: Size,
  bites: [Encounter],
  sweeps: List<Sweep>,
  earlier_sweeps: List<Sweep>,
) {
  require flood.is_swept(beds, before, exposed)
  require every sweep in sweeps { sweep.year == year or earlier_sweeps.has(sweep) }
  require every reach, bed in before { is_traced(bed, reach, year, bites) }
  require has_ids_below(before, next_id)
  require has_no_lost_young(before, bites, earlier_sweeps)
  claim every reach, bed in beds { is_traced(bed, reach, year + 1, bites) }
  claim has_ids_below(beds, next_id)
  claim has_no_lost_young(beds, bites, sweeps)
  claim preserves_plans(beds, before)
  claim preserves_kept_mussels(beds, before, exposed)
  claim every reach: Reach {
    headcount(beds, reach)
      == if exposed.has(reach) {
        min(headcount(before, reach), 2)
      } else {
        headcount(before, reach)
      }
  }

  prove every reach, bed in beds {
    before.get(reach) is some(earlier)
      and bed.first_ride == earlier.first_ride
      and every one in bed.mussels { earlier.mussels.has(one) }
  }
}

// Adds the young that have just finished growing to the reaches where they dropped off.
fn settle(
  edit beds: Map<Reach, Bed>,
  bites: [Encounter],
  sweeps: [Sweep],
  year: Year,
  edit next_id: Size,
  edit rng: Rng,
) {
  proved require every reach, bed in beds { is_traced(bed, reach, year, bites) }
  proved require has_ids_below(beds, next_id)
  proved require has_no_lost_young(beds, bites, sweeps)
  claim every reach, bed in beds { is_traced(bed, reach, year, bites) }
  claim has_ids_below(beds, next_id)
  claim has_no_lost_young(beds, bites, sweeps)
  claim gains_its_young(beds, old beds, year, bites, sweeps)
  claim every reach, _ in old beds { beds.has(reach) }
  claim preserves_plans(beds, old beds)
  claim every reach: Reach { kept_at(beds, reach) == kept_at(old beds, reach) }
  claim every bite in bites {
    if bite.year + ledger.years_to_grow == year and bite.drop() is some(drop) {
      beds.has(drop.reach) or flood.is_lost(bite, sweeps)
    }
  }

  for ride, bite in bites {
    invariant every reach, bed in beds { is_traced(bed, reach, year, bites) }
    invariant preserves_plans(beds, old beds)
    invariant gains_its_young(beds, old beds, year, bites[..ride], sweeps)

    if bite.year + ledger.years_to_grow != year or flood.is_lost(bite, sweeps) { continue }
    drop = bite.drop() else continue
    spec earlier = beds
    young = grow(bite, ride, next_id, edit rng)
    next_id += young.size
    if edit beds.get(drop.reach) is some(bed) {
      bed.welcome_all(young)
    } else {
      beds[drop.reach] = Bed(young)
    }

    prove headcount(beds, drop.reach) == min(headcount(earlier, drop.reach) + 3, 12)
    prove every reach: Reach {
      reach == drop.reach or headcount(beds, reach) == headcount(earlier, reach)
    }
  }
}

// Each ride that has just grown adds three young to its reach, until that has twelve.
spec fn gains_its_young(
  beds: Map<Reach, Bed>,
  before: Map<Reach, Bed>,
  year: Int,
  bites: [Encounter],
  sweeps: [Sweep],
) -> Bool {
  every reach: Reach {
    rides = rides_grown(reach, year, bites, sweeps)
    headcount(beds, reach) == min(headcount(before, reach) + 3 * rides, 12)
  }
}

spec fn kept_at(beds: Map<Reach, Bed>, reach: Reach) -> List<Mussel> {
  beds.get(reach)?.kept else []
}

fn grow(bite: Encounter, ride: Size, first_id: Size, edit rng: Rng) -> List<Mussel> {
  claim result.size == young_a_ride
  claim every number, one in result { one.ride == ride and one.id == first_id + number }
  claim every one in result {
    lure.takes_after(one.lure, bite.mother.lure, bite.father.lure)
  }

  var young = List<Mussel>()
  for number in 0..young_a_ride {
    inherited = lure.breed(bite.mother.lure, bite.father.lure, edit rng)
    young.push(Mussel { id: first_id + number, lure: inherited, ride })
  }

  young
}
