// Running a year: the fish come to the lures, the year ends, and the keeper gets new grants.
part of river

// The fish that will come to each lure this year, on the days that the seed picks. The page never
// asks for this. It's what `run_year` is held to.
pub fn River.meetings(self) -> List<Encounter> {
  claim every encounter in result { season.is_at_bed(encounter, @beds, @year, @waters()) }
  claim every reach: Reach {
    every fish: Fish {
      if season.passes_lure(fish, reach, @beds, @waters()) { season.has_visit(result, fish, reach) }
    }
  }

  var rng = random.stream(@seed, @year)
  season.encounters(@beds, @year, @waters(), edit rng)
}

pub fn River.run_year(edit self) {
  // History is only added to, and each new bite is at a bed's chosen lure, with this year's
  // weather and passages.
  claim (old @ledger.bites).is_prefix_of(@ledger.bites)
  claim every at in (old @ledger.bites.size)..@ledger.bites.size {
    season.is_at_bed(@ledger.bites[at], old @beds, old @year, old @waters())
  }

  // No fish is passed over: each that comes to a lure bites, unless it's unwilling or the broods
  // are gone.
  claim if not old @is_over() {
    every encounter in old @meetings() { season.had_its_turn(encounter, @looks, @ledger.bites) }
  }

  claim if not old @is_over() {
    every encounter in old @meetings() {
      @ledger.bites.has(encounter)
        or not ledger.is_willing(encounter, @ledger.bites)
        or season.broods_given(encounter, encounter.day, @ledger.bites) == 3
    }
  }

  claim (old @looks).is_prefix_of(@looks)
  claim every look in @looks[(old @looks.size)..] { (old @meetings()).has(look.encounter) }

  claim @almanac == old @almanac and @climate == old @climate

  // One year passes, until the last. No bed is lost, and each new one brings a grant.
  claim @year == min(old @year + 1, calendar.last_year + 1)
  claim every reach, _ in old @beds { @beds.has(reach) }
  claim @grants.in_hand()
    == old @grants.in_hand() + (@year - old @year) + (@beds.size - old @beds.size)

  // This year's flood sweeps just the reaches of its stretch that have no boulders, and takes the
  // grown mussels there that aren't parents.
  claim (old @sweeps).is_prefix_of(@sweeps)
  claim every reach: Reach {
    @sweeps.any(sweep => sweep.year == old @year and sweep.reach == reach)
      == (old @weather() == :flood(valley.stretch_of(reach)) and not (old @boulders).has(reach))
  }

  claim every sweep in @sweeps[(old @sweeps.size)..] {
    sweep.year == old @year and sweep.mussels == ((old @beds).get(sweep.reach)?.others() else [])
  }

  // Whatever the weather, no parent is lost, and no bed that has boulders shrinks.
  claim every reach, before in old @beds {
    @beds.get(reach) is some(bed)
      and bed.mussels.has(before.mother)
      and bed.mussels.has(before.father)
      and (bed.mussels.size >= before.mussels.size or not @boulders.has(reach))
  }

  // A kept mussel leaves its bed only in a flood, and stays kept for as long as it's there.
  claim every reach, before in old @beds {
    every one in before.kept {
      (@beds.get(reach) is some(bed) and bed.mussels.has(one) and bed.kept.has(one))
        or (old @is_exposed(reach, old @year) and one != before.mother and one != before.father)
    }
  }

  // No mussel is kept that the keeper didn't keep.
  claim every reach, bed in @beds {
    every one in bed.kept {
      (old @beds).get(reach) is some(before) and before.kept.has(one)
    }
  }

  // A swept bed is left with two. Any other reach loses none of its number, and gains its young.
  claim if not old @is_over() {
    every reach: Reach {
      before = headcount(old @beds, reach)
      headcount(@beds, reach)
        == if old @is_exposed(reach, old @year) {
          min(before, 2)
        } else {
          min(before + 3 * rides_grown(reach, @year, @ledger.bites, @sweeps), 12)
        }
    }
  }

  // The keeper's plans carry over, as does the ride that started each bed, and a new bed rests.
  claim @passages.open == old @passages.open and @pumps == old @pumps and @boulders == old @boulders
  claim preserves_plans(@beds, old @beds)

  if @is_over() { return }
  exposed = Reach.all.filter(reach => @is_exposed(reach, @year))
  var rng = random.stream(@seed, @year)
  meetings = season.encounters(@beds, @year, @waters(), edit rng)
  @looks.append(season.play(edit @ledger, meetings))
  spec new_bites = @ledger.bites[(old @ledger.bites.size)..]
  prove every look in old @looks { season.is_fair(look, @ledger.bites) } by {
    season.stays_fair(look, old @ledger.bites, new_bites)
  }

  prove every bite in old @ledger.bites {
    season.broods_given(bite, calendar.days_in_year, new_bites) == 0
  }

  prove every bite in @ledger.bites {
    season.broods_given(bite, calendar.days_in_year, @ledger.bites) <= 3
  }

  bed_count = @beds.size
  prove bed_count == old @beds.size and @grants == old @grants
  end_year(edit @beds, edit @sweeps, exposed, @ledger.bites, @year, edit @next_id, edit rng)
  @year += 1

  // There's a grant for each year, and another for each new bed.
  @grants.earn(1 + @beds.size - bed_count)
}

spec fn headcount(beds: Map<Reach, Bed>, reach: Reach) -> Int {
  beds.get(reach)?.mussels.size else 0
}

// How many rides ended in a reach two years ago, and weren't lost to a flood.
pub spec fn rides_grown(reach: Reach, year: Int, bites: [Encounter], sweeps: [Sweep]) -> Int {
  bites.count(
    bite => bite.year + 2 == year
      and bite.drop()?.reach == reach
      and not flood.is_lost(bite, sweeps)
  )
}
