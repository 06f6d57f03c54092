// The whole game's state, and what can be asked of it. Only this module's parts change it:
// orders.stet between years, and year.stet and year_end.stet when one is run.
import json { Json }
import random { Rng }
import ./bed { Bed, Role }
import ./calendar { Month, Year }
import ./fish { Fish }
import ./flood { Sweep }
import ./grants { Grants }
import ./ledger { Encounter, Ledger }
import ./lure
import ./mussel { Mussel }
import ./passages { Passages }
import ./season { Look }
import ./travels { Waters }
import ./valley { Barrier, Reach }
import ./weather { Climate, Weather }

part river/orders, river/year, river/year_end

const forecast_years = 3

// A pump that was paid for, which works for just that year.
pub data Pump { year: Year, barrier: Barrier }

pub type River {
  seed: Int,
  next_id: Size = mussel.founder_count,
  pub readonly climate: Climate,
  pub readonly almanac: List<Weather>,
  pub readonly year: Year = 1,
  pub readonly beds: Map<Reach, Bed>,
  pub readonly grants: Grants = Grants(),
  pub readonly passages: Passages = Passages(),
  pub readonly pumps: List<Pump> = [],
  pub readonly boulders: List<Reach> = [],
  pub readonly sweeps: List<Sweep> = [],
  pub readonly ledger: Ledger = Ledger(),
  pub readonly looks: List<Look> = [],
}
  // The weather is the seed's, whatever has been ordered or run.
  claim @almanac == weather.almanac(@seed, @climate)
  // Every bed, and every mussel in it, traces to an actual ride or to the founders.
  claim every reach, bed in @beds { is_traced(bed, reach, @year, @ledger.bites) }
  claim has_ids_below(@beds, @next_id)
  claim has_no_lost_young(@beds, @ledger.bites, @sweeps)
  // A reach was only ever swept by a flood that the almanac has for its stretch.
  claim every sweep in @sweeps {
    sweep.year < @year and @almanac.get(sweep.year - 1) == :flood(valley.stretch_of(sweep.reach))
  }
  // Every bite on record is from a year that's over.
  claim every bite in @ledger.bites { bite.year < @year }
  // The looks are what the page tells of a year. They have just the ledger's bites, and each was
  // fair.
  claim @ledger.bites == season.bites_among(@looks)
  claim every look in @looks {
    look.encounter.year < @year and season.is_fair(look, @ledger.bites)
  }
  // No mother ever gave more than three broods in a year.
  claim every bite in @ledger.bites {
    season.broods_given(bite, calendar.days_in_year, @ledger.bites) <= 3
  }
  // The keeper began with two grants, and has had one for each year and each bed but the first
  // three.
  claim @grants.earned == 2 + (@year - 1) + (@beds.size - 3)
  // Each passage cost its price, each pump and each reach's boulders cost one grant, and none was
  // paid for twice.
  claim @grants.spent == @passages.built.sum(barrier => barrier.cost) + @pumps.size + @boulders.size
  claim @pumps.all_distinct(pump => pump) and @boulders.all_distinct(reach => reach)
  // Boulders are only for a wild river, and a pump for a drought that has come.
  claim @climate == :wild or @boulders.is_empty()
  claim every pump in @pumps {
    pump.year <= @year and @almanac.get(pump.year - 1) == :drought
  }
  // No ride is lost but to a flood: wherever other larvae have had time to grow, there's a bed.
  claim every bite in @ledger.bites {
    every reach: Reach {
      @beds.has(reach) or not bite.has_settled(reach, @year) or flood.is_lost(bite, @sweeps)
    }
  }

// Every mussel in a bed belongs there, and a bed that no ride started is one of the first three.
spec fn is_traced(bed: Bed, reach: Reach, year: Int, bites: [Encounter]) -> Bool {
  has_origin = match bed.first_ride {
    none => reach is :mouth | :landing | :heron
    some(ride) => ride < bites.size and bites[ride].has_settled(reach, year)
  }

  has_origin and every one in bed.mussels { ledger.belongs(one, reach, year, bites) }
}

spec fn has_ids_below(beds: Map<Reach, Bed>, next_id: Size) -> Bool {
  every _, bed in beds {
    every one in bed.mussels { one.id < next_id }
  }
}

// No bed was started by a ride that a flood took, and no mussel grew from one.
spec fn has_no_lost_young(beds: Map<Reach, Bed>, bites: [Encounter], sweeps: [Sweep]) -> Bool {
  every _, bed in beds {
    is_spared(bed.first_ride, bites, sweeps)
      and every one in bed.mussels { is_spared(one.ride, bites, sweeps) }
  }
}

spec fn is_spared(ride: Size?, bites: [Encounter], sweeps: [Sweep]) -> Bool {
  at = ride else return true
  at < bites.size and not flood.is_lost(bites[at], sweeps)
}

pub fn River.new(seed: Int, climate: Climate = :gentle) -> River {
  var beds = Map<Reach, Bed>()
  beds[:mouth] = Bed(mussel.founders(:mouth))
  beds[:landing] = Bed(mussel.founders(:landing))
  beds[:heron] = Bed(mussel.founders(:heron))
  River { seed, climate, almanac: weather.almanac(seed, climate), beds }
}

pub fn River.is_over(self) -> Bool { @year > calendar.last_year }

pub fn River.is_won(self) -> Bool { valley.headwaters.all(reach => @beds.has(reach)) }

// The almanac ends with the last year, and a retired keeper sees a fair river.
pub fn River.weather_in(self, year: Int) -> Weather { @almanac.get(year - 1) else :fair }

pub fn River.weather(self) -> Weather { @weather_in(@year) }

// The weather of this year and those that follow, as far as the keeper is told.
pub fn River.forecast(self) -> List<Weather> {
  claim result.size == if @climate == :wild { min(31 - @year, 3) } else { 0 }
  claim every ahead, told in result { told == @weather_in(@year + ahead) }

  if @climate == :gentle { return [] }
  @almanac[@year - 1..min(@year - 1 + forecast_years, calendar.last_year)]
}

pub fn River.can_open(self, barrier: Barrier) -> Bool { @passages.can_open(barrier, @grants) }

pub fn River.is_pumped(self, barrier: Barrier) -> Bool { @pumps.has(Pump { year: @year, barrier }) }

// Whether the drought would stop the fish at a barrier, even if its passage were open.
pub fn River.needs_pump(self, barrier: Barrier) -> Bool {
  @weather() == :drought and not @is_pumped(barrier)
}

// A barrier is shut if it has no open passage, even if a pump has been paid for there.
pub type Flow = shut | open | dry | pumped

pub fn River.flow_at(self, barrier: Barrier) -> Flow {
  if not @passages.open.has(barrier) { return :shut }
  if @needs_pump(barrier) { :dry } else if @is_pumped(barrier) { :pumped } else { :open }
}

pub fn River.can_pump(self, barrier: Barrier) -> Bool {
  @flow_at(barrier) == :dry and @grants.in_hand() >= 1
}

pub fn River.waters(self) -> Waters {
  claim every barrier: Barrier {
    result.open.has(barrier)
      == (@passages.open.has(barrier)
        and (@weather() != :drought or @pumps.has(Pump { year: @year, barrier })))
  }

  claim result.delay == if @weather() == :warm { -15 } else if @weather() == :cold { 15 } else { 0 }

  Waters {
    open: @passages.open.filter(it => @flow_at(it) != :dry),
    delay: weather.delay(@weather()),
  }
}

pub fn River.can_shelter(self, reach: Reach) -> Bool {
  @climate == :wild and not @boulders.has(reach) and @grants.in_hand() >= 1
}

// Whether a flood would sweep this reach at the end of `year`, with the boulders that there are
// now.
pub fn River.is_exposed(self, reach: Reach, year: Int) -> Bool {
  @weather_in(year) == :flood(valley.stretch_of(reach)) and not @boulders.has(reach)
}
