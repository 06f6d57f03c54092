// The whole game's state, and how a year changes it.
import json { Json }
import random { Rng }
import ./bed { Bed, Role }
import ./calendar { Month, Year }
import ./fish { Fish }
import ./flood { Sweep }
import ./grants { Grants }
import ./ledger { Encounter, Ledger }
import ./lure
import ./mussel { Mussel }
import ./passages { Passages }
import ./season { Look }
import ./travels { Waters }
import ./valley { Barrier, Reach }
import ./weather { Climate, Weather }

// How many of a brood live to be grown.
pub const young_a_ride = 3

const forecast_years = 3

// Something that the keeper decides before a year begins.
pub type Order =
  | choose(reach: Reach, role: Role, id: Size)
  | schedule(reach: Reach, month: Month?)
  | open(barrier: Barrier)
  | shut(barrier: Barrier)
  | pump(barrier: Barrier)
  | shelter(reach: Reach)
  | keep(reach: Reach, id: Size)
  | let_go(reach: Reach, id: Size)

pub Order is Json

spec fn Order.reach(self) -> Reach? {
  match self {
    :choose(reach, _, _) | :schedule(reach, _) | :keep(reach, _) | :let_go(reach, _) => reach
    :open(_) | :shut(_) | :pump(_) | :shelter(_) => none
  }
}

// An order leaves the rest of its bed's plan alone, though a parent that's given the other role
// swaps with its mate.
spec fn changes_only_its_part(order: Order, before: Bed, after: Bed) -> Bool {
  is_swap = after.mother == before.father and after.father == before.mother
  match order {
    :choose(_, role, id) => after.month == before.month
      and if role == :mother {
        after.father == before.father or (is_swap and after.mother.id == id)
      } else {
        after.mother == before.mother or (is_swap and after.father.id == id)
      }
    :keep(_, _) | :let_go(_, _) => after.has_plan_of(before)
    else => after.mother == before.mother and after.father == before.father
  }
}

// No mussel is kept or let go unless the order names it.
spec fn keeps_or_lets_go_only_its_mussel(
  order: Order,
  reach: Reach,
  before: Bed,
  after: Bed,
) -> Bool {
  every one in before.mussels {
    after.kept.has(one) == before.kept.has(one)
      or order == :keep(reach, one.id)
      or order == :let_go(reach, one.id)
  }
}

// Every mussel in a bed belongs there, and a bed that no ride started is one of the first three.
spec fn is_traced(bed: Bed, reach: Reach, year: Int, bites: [Encounter]) -> Bool {
  has_origin = match bed.first_ride {
    none => reach is :mouth | :landing | :heron
    some(ride) => ride < bites.size and bites[ride].has_settled(reach, year)
  }

  has_origin and every one in bed.mussels { ledger.belongs(one, reach, year, bites) }
}

// No bed was started by a ride that a flood took, and no mussel grew from one.
spec fn has_no_lost_young(beds: Map<Reach, Bed>, bites: [Encounter], sweeps: [Sweep]) -> Bool {
  every _, bed in beds {
    is_spared(bed.first_ride, bites, sweeps)
      and every one in bed.mussels { is_spared(one.ride, bites, sweeps) }
  }
}

spec fn is_spared(ride: Size?, bites: [Encounter], sweeps: [Sweep]) -> Bool {
  at = ride else return true
  at < bites.size and not flood.is_lost(bites[at], sweeps)
}

spec fn preserves_plans(beds: Map<Reach, Bed>, before: Map<Reach, Bed>) -> Bool {
  every reach, bed in beds {
    match before.get(reach) {
      some(earlier) => bed.has_plan_of(earlier) and bed.first_ride == earlier.first_ride
      none => bed.month is none
    }
  }
}

// Every kept mussel is still in its bed and kept, unless it was in a `swept` reach and no parent.
// No other mussel has become kept.
spec fn preserves_kept_mussels(
  beds: Map<Reach, Bed>,
  before: Map<Reach, Bed>,
  swept: [Reach],
) -> Bool {
  every reach, bed in beds {
    match before.get(reach) {
      some(earlier) => bed.kept.all(one => earlier.kept.has(one)) and every one in earlier.kept {
        (bed.mussels.has(one) and bed.kept.has(one))
          or (swept.has(reach) and one != earlier.mother and one != earlier.father)
      }
      none => bed.kept.is_empty()
    }
  }
}

spec fn kept_at(beds: Map<Reach, Bed>, reach: Reach) -> List<Mussel> {
  beds.get(reach)?.kept else []
}

spec fn has_ids_below(beds: Map<Reach, Bed>, next_id: Size) -> Bool {
  every _, bed in beds {
    every one in bed.mussels { one.id < next_id }
  }
}

spec fn headcount(beds: Map<Reach, Bed>, reach: Reach) -> Int {
  beds.get(reach)?.mussels.size else 0
}

// How many rides ended in a reach two years ago, and weren't lost to a flood.
pub spec fn rides_grown(reach: Reach, year: Int, bites: [Encounter], sweeps: [Sweep]) -> Int {
  bites.count(
    bite => bite.year + 2 == year
      and bite.drop()?.reach == reach
      and not flood.is_lost(bite, sweeps)
  )
}

// Each of those adds three young to it, until it has twelve.
spec fn gains_its_young(
  beds: Map<Reach, Bed>,
  before: Map<Reach, Bed>,
  year: Int,
  bites: [Encounter],
  sweeps: [Sweep],
) -> Bool {
  every reach: Reach {
    rides = rides_grown(reach, year, bites, sweeps)
    headcount(beds, reach) == min(headcount(before, reach) + 3 * rides, 12)
  }
}

// A pump that was paid for, which works for just that year.
pub data Pump { year: Year, barrier: Barrier }

pub type River {
  seed: Int,
  next_id: Size = mussel.founder_count,
  pub readonly climate: Climate,
  pub readonly almanac: List<Weather>,
  pub readonly year: Year = 1,
  pub readonly beds: Map<Reach, Bed>,
  pub readonly grants: Grants = Grants(),
  pub readonly passages: Passages = Passages(),
  pub readonly pumps: List<Pump> = [],
  pub readonly boulders: List<Reach> = [],
  pub readonly sweeps: List<Sweep> = [],
  pub readonly ledger: Ledger = Ledger(),
  pub readonly looks: List<Look> = [],
}
  // The weather is the seed's, whatever has been ordered or run.
  claim @almanac == weather.almanac(@seed, @climate)
  // Every bed, and every mussel in it, traces to an actual ride or to the founders.
  claim every reach, bed in @beds { is_traced(bed, reach, @year, @ledger.bites) }
  claim has_ids_below(@beds, @next_id)
  claim has_no_lost_young(@beds, @ledger.bites, @sweeps)
  // A reach was only ever swept by a flood that the almanac has for its stretch.
  claim every sweep in @sweeps {
    sweep.year < @year and @almanac.get(sweep.year - 1) == :flood(valley.stretch_of(sweep.reach))
  }
  // Every bite on record is from a year that's over.
  claim every bite in @ledger.bites { bite.year < @year }
  // The looks are what the page tells of a year. They have just the ledger's bites, and each was
  // fair.
  claim @ledger.bites == season.bites_among(@looks)
  claim every look in @looks {
    look.encounter.year < @year and season.is_fair(look, @ledger.bites)
  }
  // No mother ever gave more than three broods in a year.
  claim every bite in @ledger.bites {
    season.broods_given(bite, calendar.days_in_year, @ledger.bites) <= 3
  }
  // The keeper began with two grants, and has had one for each year and each bed but the first
  // three.
  claim @grants.earned == 2 + (@year - 1) + (@beds.size - 3)
  // Each passage cost its price, each pump and each reach's boulders cost one grant, and none was
  // paid for twice.
  claim @grants.spent == @passages.built.sum(barrier => barrier.cost) + @pumps.size + @boulders.size
  claim @pumps.all_distinct(pump => pump) and @boulders.all_distinct(reach => reach)
  // Boulders are only for a wild river, and a pump for a drought that has come.
  claim @climate == :wild or @boulders.is_empty()
  claim every pump in @pumps {
    pump.year <= @year and @almanac.get(pump.year - 1) == :drought
  }
  // No ride is lost but to a flood: wherever other larvae have had time to grow, there's a bed.
  claim every bite in @ledger.bites {
    every reach: Reach {
      @beds.has(reach) or not bite.has_settled(reach, @year) or flood.is_lost(bite, @sweeps)
    }
  }

pub fn River.new(seed: Int, climate: Climate = :gentle) -> River {
  var beds = Map<Reach, Bed>()
  beds[:mouth] = Bed(mussel.founders(:mouth))
  beds[:landing] = Bed(mussel.founders(:landing))
  beds[:heron] = Bed(mussel.founders(:heron))
  River { seed, climate, almanac: weather.almanac(seed, climate), beds }
}

pub fn River.is_over(self) -> Bool { @year > calendar.last_year }

pub fn River.is_won(self) -> Bool { valley.headwaters.all(reach => @beds.has(reach)) }

// The almanac ends with the last year, and a retired keeper sees a fair river.
pub fn River.weather_in(self, year: Int) -> Weather { @almanac.get(year - 1) else :fair }

pub fn River.weather(self) -> Weather { @weather_in(@year) }

// The weather of this year and those that follow, as far as the keeper is told.
pub fn River.forecast(self) -> List<Weather> {
  claim result.size == if @climate == :wild { min(31 - @year, 3) } else { 0 }
  claim every ahead, told in result { told == @weather_in(@year + ahead) }

  if @climate == :gentle { return [] }
  @almanac[@year - 1..min(@year - 1 + forecast_years, calendar.last_year)]
}

pub fn River.can_open(self, barrier: Barrier) -> Bool { @passages.can_open(barrier, @grants) }

pub fn River.is_pumped(self, barrier: Barrier) -> Bool { @pumps.has(Pump { year: @year, barrier }) }

// Whether a passage is open, and only the drought stops the fish.
pub fn River.is_dry(self, barrier: Barrier) -> Bool {
  @weather() == :drought and @passages.open.has(barrier) and not @is_pumped(barrier)
}

pub fn River.can_pump(self, barrier: Barrier) -> Bool {
  @is_dry(barrier) and @grants.in_hand() >= 1
}

pub fn River.waters(self) -> Waters {
  claim every barrier: Barrier {
    result.open.has(barrier)
      == (@passages.open.has(barrier)
        and (@weather() != :drought or @pumps.has(Pump { year: @year, barrier })))
  }

  claim result.delay == if @weather() == :warm { -15 } else if @weather() == :cold { 15 } else { 0 }

  Waters { open: @passages.open.filter(it => not @is_dry(it)), delay: weather.delay(@weather()) }
}

pub fn River.can_shelter(self, reach: Reach) -> Bool {
  @climate == :wild and not @boulders.has(reach) and @grants.in_hand() >= 1
}

// Whether a flood would sweep this reach at the end of `year`, with the boulders that there are
// now.
pub fn River.is_exposed(self, reach: Reach, year: Int) -> Bool {
  @weather_in(year) == :flood(valley.stretch_of(reach)) and not @boulders.has(reach)
}

// An order that can't be carried out, or can't be paid for, changes nothing.
pub fn River.obey(edit self, order: Order) {
  // No order changes the weather, the past, or which mussels live where.
  claim @almanac == old @almanac and @climate == old @climate
  claim @year == old @year
    and @ledger == old @ledger
    and @looks == old @looks
    and @sweeps == old @sweeps
  claim every reach: Reach { @beds.get(reach)?.mussels == (old @beds).get(reach)?.mussels }

  // An order is carried out at the bed or the barrier that it names.
  claim match order {
    :choose(reach, role, id) => if @beds.get(reach) is some(bed)
        and bed.mussels.any(one => one.id == id) {
      (if role == :mother { bed.mother } else { bed.father }).id == id
    }
    :schedule(reach, month) => if @beds.get(reach) is some(bed) { bed.month == month }
    :open(barrier) => @passages.open.has(barrier) == old @can_open(barrier)
    :shut(barrier) => not @passages.open.has(barrier)
    :pump(barrier) => @is_pumped(barrier)
      == (old @is_pumped(barrier)
        or (@weather() == :drought and @passages.open.has(barrier) and old @grants.in_hand() >= 1))
    :shelter(reach) => @boulders.has(reach)
      == ((old @boulders).has(reach) or (@climate == :wild and old @grants.in_hand() >= 1))
    :keep(reach, id) => if @beds.get(reach) is some(bed) {
      every one in bed.mussels { one.id != id or bed.kept.has(one) }
    }
    :let_go(reach, id) => if @beds.get(reach) is some(bed) { bed.kept.all(one => one.id != id) }
  }

  // No other order starts or stops a pump, or moves any boulders.
  claim @boulders == old @boulders
    or (order is :shelter(reach) and @boulders == old @boulders + [reach])
  claim @pumps == old @pumps
    or (order is :pump(barrier) and @pumps == old @pumps + [Pump { year: @year, barrier }])

  // Every other bed is left as it was.
  claim every reach: Reach {
    order.reach() == reach or @beds.get(reach) == (old @beds).get(reach)
  }

  claim every reach, before in old @beds {
    @beds.get(reach) is some(after) and changes_only_its_part(order, before, after)
  }

  claim every reach, before in old @beds {
    @beds.get(reach) is some(after)
      and keeps_or_lets_go_only_its_mussel(order, reach, before, after)
  }

  // Keeping is free.
  claim if order is :keep(_, _) | :let_go(_, _) {
    @grants == old @grants and @passages == old @passages
  }

  // No passage is opened, shut or paid for unless the order names it.
  claim every barrier: Barrier {
    order == :open(barrier)
      or (@passages.built.has(barrier) == (old @passages.built).has(barrier)
        and (order == :shut(barrier)
          or @passages.open.has(barrier) == (old @passages.open).has(barrier)))
  }

  match order {
    :choose(reach, role, id) => if edit @beds.get(reach) is some(bed) { bed.choose(role, id) }
    :schedule(reach, month) => if edit @beds.get(reach) is some(bed) { bed.schedule(month) }
    :open(barrier) => @passages.let_through(barrier, edit @grants)
    :shut(barrier) => @passages.shut(barrier)
    :pump(barrier) => if @can_pump(barrier) {
      @grants.spend(1)
      @pumps.push(Pump { year: @year, barrier })
    }
    :shelter(reach) => if @can_shelter(reach) {
      @grants.spend(1)
      @boulders.push(reach)
    }
    :keep(reach, id) => if edit @beds.get(reach) is some(bed) { bed.keep(id) }
    :let_go(reach, id) => if edit @beds.get(reach) is some(bed) { bed.let_go(id) }
  }
}

// The fish that will come to each lure this year, on the days that the seed picks. The page never
// asks for this. It's what `run_year` is held to.
pub fn River.meetings(self) -> List<Encounter> {
  claim every encounter in result { season.is_at_bed(encounter, @beds, @year, @waters()) }
  claim every reach: Reach {
    every fish: Fish {
      if season.passes_lure(fish, reach, @beds, @waters()) { season.has_visit(result, fish, reach) }
    }
  }

  var rng = random.stream(@seed, @year)
  season.encounters(@beds, @year, @waters(), edit rng)
}

pub fn River.run_year(edit self) {
  // History is only added to, and each new bite is at a bed's chosen lure, with this year's
  // weather and passages.
  claim (old @ledger.bites).is_prefix_of(@ledger.bites)
  claim every at in (old @ledger.bites.size)..@ledger.bites.size {
    season.is_at_bed(@ledger.bites[at], old @beds, old @year, old @waters())
  }

  // No fish is passed over: each that comes to a lure bites, unless it's unwilling or the broods
  // are gone.
  claim if not old @is_over() {
    every encounter in old @meetings() { season.had_its_turn(encounter, @looks, @ledger.bites) }
  }

  claim if not old @is_over() {
    every encounter in old @meetings() {
      @ledger.bites.has(encounter)
        or not ledger.is_willing(encounter, @ledger.bites)
        or season.broods_given(encounter, encounter.day, @ledger.bites) == 3
    }
  }

  claim (old @looks).is_prefix_of(@looks)
  claim every look in @looks[(old @looks.size)..] { (old @meetings()).has(look.encounter) }

  claim @almanac == old @almanac and @climate == old @climate

  // One year passes, until the last. No bed is lost, and each new one brings a grant.
  claim @year == min(old @year + 1, calendar.last_year + 1)
  claim every reach, _ in old @beds { @beds.has(reach) }
  claim @grants.in_hand()
    == old @grants.in_hand() + (@year - old @year) + (@beds.size - old @beds.size)

  // This year's flood sweeps just the reaches of its stretch that have no boulders, and takes the
  // grown mussels there that aren't parents.
  claim (old @sweeps).is_prefix_of(@sweeps)
  claim every reach: Reach {
    @sweeps.any(sweep => sweep.year == old @year and sweep.reach == reach)
      == (old @weather() == :flood(valley.stretch_of(reach)) and not (old @boulders).has(reach))
  }

  claim every sweep in @sweeps[(old @sweeps.size)..] {
    sweep.year == old @year and sweep.mussels == ((old @beds).get(sweep.reach)?.others() else [])
  }

  // Whatever the weather, no parent is lost, and no bed that has boulders shrinks.
  claim every reach, before in old @beds {
    @beds.get(reach) is some(bed)
      and bed.mussels.has(before.mother)
      and bed.mussels.has(before.father)
      and (bed.mussels.size >= before.mussels.size or not @boulders.has(reach))
  }

  // A kept mussel leaves its bed only in a flood, and stays kept for as long as it's there.
  claim every reach, before in old @beds {
    every one in before.kept {
      (@beds.get(reach) is some(bed) and bed.mussels.has(one) and bed.kept.has(one))
        or (old @is_exposed(reach, old @year) and one != before.mother and one != before.father)
    }
  }

  // No mussel is kept that the keeper didn't keep.
  claim every reach, bed in @beds {
    every one in bed.kept {
      (old @beds).get(reach) is some(before) and before.kept.has(one)
    }
  }

  // A swept bed is left with two. Any other reach loses none of its number, and gains its young.
  claim if not old @is_over() {
    every reach: Reach {
      before = headcount(old @beds, reach)
      headcount(@beds, reach)
        == if old @is_exposed(reach, old @year) {
          min(before, 2)
        } else {
          min(before + 3 * rides_grown(reach, @year, @ledger.bites, @sweeps), 12)
        }
    }
  }

  // The keeper's plans carry over, as does the ride that started each bed, and a new bed rests.
  claim @passages.open == old @passages.open and @pumps == old @pumps and @boulders == old @boulders
  claim preserves_plans(@beds, old @beds)

  if @is_over() { return }
  exposed = Reach.all.filter(reach => @is_exposed(reach, @year))
  var rng = random.stream(@seed, @year)
  meetings = season.encounters(@beds, @year, @waters(), edit rng)
  @looks.append(season.play(edit @ledger, meetings))
  spec new_bites = @ledger.bites[(old @ledger.bites.size)..]
  prove every look in old @looks { season.is_fair(look, @ledger.bites) } by {
    season.stays_fair(look, old @ledger.bites, new_bites)
  }

  prove every bite in old @ledger.bites {
    season.broods_given(bite, calendar.days_in_year, new_bites) == 0
  }

  prove every bite in @ledger.bites {
    season.broods_given(bite, calendar.days_in_year, @ledger.bites) <= 3
  }

  bed_count = @beds.size
  end_year(edit @beds, edit @sweeps, exposed, @ledger.bites, @year, edit @next_id, edit rng)
  @year += 1

  // There's a grant for each year, and another for each new bed.
  @grants.earn(1 + @beds.size - bed_count)
}

// Any flood sweeps the `exposed` reaches, and only then are last year's young grown.
fn end_year(
  edit beds: Map<Reach, Bed>,
  edit sweeps: List<Sweep>,
  exposed: [Reach],
  bites: [Encounter],
  year: Year,
  edit next_id: Size,
  edit rng: Rng,
) {
  proved require year <= calendar.last_year and exposed.all_distinct(reach => reach)
  proved require every reach, bed in beds { is_traced(bed, reach, year, bites) }
  proved require has_ids_below(beds, next_id)
  proved require has_no_lost_young(beds, bites, sweeps)
  claim every reach, bed in beds { is_traced(bed, reach, year + 1, bites) }
  claim has_ids_below(beds, next_id)
  claim has_no_lost_young(beds, bites, sweeps)
  claim every reach, _ in old beds { beds.has(reach) }
  claim beds.size >= old beds.size and preserves_plans(beds, old beds)
  claim preserves_kept_mussels(beds, old beds, exposed)
  claim (old sweeps).is_prefix_of(sweeps)
  claim every sweep in sweeps[(old sweeps.size)..] {
    sweep.year == year
      and exposed.has(sweep.reach)
      and sweep.mussels == ((old beds).get(sweep.reach)?.others() else [])
  }

  claim every reach in exposed {
    sweeps.any(sweep => sweep.year == year and sweep.reach == reach)
  }

  claim every reach: Reach {
    before = headcount(old beds, reach)
    headcount(beds, reach)
      == if exposed.has(reach) {
        min(before, 2)
      } else {
        min(before + 3 * rides_grown(reach, year + 1, bites, sweeps), 12)
      }
  }

  claim every bite in bites {
    if bite.year + 1 == year and bite.drop() is some(drop) {
      beds.has(drop.reach) or flood.is_lost(bite, sweeps)
    }
  }

  sweeps.append(flood.sweep(edit beds, exposed, year))
  proof remnants_are_sound(beds, old beds, exposed, year, next_id, bites, sweeps, old sweeps)
  prove every reach in exposed {
    sweeps.any(sweep => sweep.year == year and sweep.reach == reach)
  }

  prove every reach in exposed { rides_grown(reach, year + 1, bites, sweeps) == 0 }
  settle(edit beds, bites, sweeps, year + 1, edit next_id, edit rng)
}

// A flood only removes mussels, and catches no ride whose young are already grown.
proof fn remnants_are_sound(
  beds: Map<Reach, Bed>,
  before: Map<Reach, Bed>,
  exposed: [Reach],
  year: Year,
  next_id: Size,
  bites: [Encounter],
  sweeps: List<Sweep>,
  earlier_sweeps: List<Sweep>,
) {
  require flood.is_swept(beds, before, exposed)
  require every sweep in sweeps { sweep.year == year or earlier_sweeps.has(sweep) }
  require every reach, bed in before { is_traced(bed, reach, year, bites) }
  require has_ids_below(before, next_id)
  require has_no_lost_young(before, bites, earlier_sweeps)
  claim every reach, bed in beds { is_traced(bed, reach, year + 1, bites) }
  claim has_ids_below(beds, next_id)
  claim has_no_lost_young(beds, bites, sweeps)
  claim preserves_plans(beds, before)
  claim preserves_kept_mussels(beds, before, exposed)
  claim every reach: Reach {
    headcount(beds, reach)
      == if exposed.has(reach) {
        min(headcount(before, reach), 2)
      } else {
        headcount(before, reach)
      }
  }

  prove every reach, bed in beds {
    before.get(reach) is some(earlier)
      and bed.first_ride == earlier.first_ride
      and every one in bed.mussels { earlier.mussels.has(one) }
  }
}

// Adds the young that have just finished growing to the reaches where they dropped off.
fn settle(
  edit beds: Map<Reach, Bed>,
  bites: [Encounter],
  sweeps: [Sweep],
  year: Year,
  edit next_id: Size,
  edit rng: Rng,
) {
  proved require every reach, bed in beds { is_traced(bed, reach, year, bites) }
  proved require has_ids_below(beds, next_id)
  proved require has_no_lost_young(beds, bites, sweeps)
  claim every reach, bed in beds { is_traced(bed, reach, year, bites) }
  claim has_ids_below(beds, next_id)
  claim has_no_lost_young(beds, bites, sweeps)
  claim gains_its_young(beds, old beds, year, bites, sweeps)
  claim every reach, _ in old beds { beds.has(reach) }
  claim preserves_plans(beds, old beds)
  claim every reach: Reach { kept_at(beds, reach) == kept_at(old beds, reach) }
  claim every bite in bites {
    if bite.year + ledger.years_to_grow == year and bite.drop() is some(drop) {
      beds.has(drop.reach) or flood.is_lost(bite, sweeps)
    }
  }

  for ride, bite in bites {
    invariant every reach, bed in beds { is_traced(bed, reach, year, bites) }
    invariant preserves_plans(beds, old beds)
    invariant gains_its_young(beds, old beds, year, bites[..ride], sweeps)

    if bite.year + ledger.years_to_grow != year or flood.is_lost(bite, sweeps) { continue }
    drop = bite.drop() else continue
    spec earlier = beds
    young = grow(bite, ride, next_id, edit rng)
    next_id += young.size
    if edit beds.get(drop.reach) is some(bed) {
      bed.welcome_all(young)
    } else {
      beds[drop.reach] = Bed(young)
    }

    prove headcount(beds, drop.reach) == min(headcount(earlier, drop.reach) + 3, 12)
    prove every reach: Reach {
      reach == drop.reach or headcount(beds, reach) == headcount(earlier, reach)
    }
  }
}

fn grow(bite: Encounter, ride: Size, first_id: Size, edit rng: Rng) -> List<Mussel> {
  claim result.size == young_a_ride
  claim every number, one in result { one.ride == ride and one.id == first_id + number }
  claim every one in result {
    lure.takes_after(one.lure, bite.mother.lure, bite.father.lure)
  }

  var young = List<Mussel>()
  for number in 0..young_a_ride {
    inherited = lure.breed(bite.mother.lure, bite.father.lure, edit rng)
    young.push(Mussel { id: first_id + number, lure: inherited, ride })
  }

  young
}
