// A slow, plain year to compare with the real one. It has its own arithmetic and numbers, since
// the claims share those with the code. It takes from the code only the tables of tastes and
// travels, and what's left to chance: the weather, the day of each look, and the young's lures.
import random
import ./fish { Fish }
import ./keeper
import ./ledger { Encounter }
import ./lure { Lure }
import ./river { Order, River }
import ./season { Look }
import ./travels
import ./valley { Barrier, Reach, Stretch }
import ./wariness { Verdict }
import ./weather { Climate }

// From 100 at the center of a circle on the chart, down to 0 at its edge.
fn nearness(lure: Lure, shape: Int, twitch: Int, radius: Int) -> Int {
  distance_squared = (lure.shape - shape).pow(2) + (lure.twitch - twitch).pow(2)
  max(100 - 100 * distance_squared / radius.pow(2), 0)
}

fn plain_verdict(meeting: Encounter, bites: [Encounter]) -> Verdict {
  (kind, lure) = (meeting.fish.kind, meeting.mother.lure)
  appeal = nearness(lure, kind.shape, kind.twitch, kind.leeway)
  var wariness = 0
  for bite in bites.filter(bite => bite.fish == meeting.fish) {
    bitten = bite.mother.lure
    freshness = [100, 60, 30].get(meeting.year - bite.year) else continue
    sting = nearness(lure, bitten.shape, bitten.twitch, 30) * freshness / 100
    wariness += if bitten.markings == lure.markings { sting } else { sting / 4 }
  }

  if appeal == 0 { :not_tempted } else if appeal > wariness { :bites } else { :too_wary }
}

// It walks the calendar, and so needs no sort. On one day, the older bed goes first, and at one
// bed, the fish that's first in the field guide.
fn plain_looks(river: River) -> List<Look> {
  meetings = river.meetings()
  var bites = copy river.ledger.bites, looks = List<Look>(), given = Map<Reach, Int>()
  for day in 0..360 {
    today = meetings.filter(meeting => meeting.day == day)
    if today.is_empty() { continue }
    for reach in river.beds.keys() {
      for fish in Fish.all {
        meeting = today.first_where(it => it.fish == fish and it.reach() == reach) else continue
        if given.get(reach) == 3 { continue }
        verdict = plain_verdict(meeting, bites)
        looks.push(Look { encounter: meeting, verdict })
        if verdict != :bites { continue }
        bites.push(meeting)
        given.get_or_insert(reach, 0) += 1
      }
    }
  }

  looks
}

// A mussel without its lure.
data Resident { id: Int, ride: Size? }

fn residents(river: River) -> Map<Reach, List<Resident>> {
  Map.of(river.beds.keys(), reach => {
    mussels = river.beds.get(reach)?.mussels else []
    (reach, mussels.map(one => Resident { id: one.id, ride: one.ride }))
  })
}

// What the model tracks for itself. `lost` has the rides whose young a flood took, and `kept` the
// id of each mussel that was kept and hasn't been let go, even if it has gone.
data Tracked {
  boulders: List<Reach> = [],
  pumped: List<Barrier> = [],
  lost: List<Int> = [],
  kept: List<Int> = [],
}

fn lives_at(river: River, reach: Reach, id: Int) -> Bool {
  river.beds.get(reach) is some(bed) and bed.mussels.any(one => one.id == id)
}

fn obey_and_compare(edit river: River, edit tracked: Tracked, order: Order) {
  grants = river.grants.in_hand()
  is_drought = river.almanac[river.year - 1] == :drought
  river.obey(order)
  match order {
    :pump(barrier) => {
      is_paid = grants > 0
        and is_drought
        and river.passages.open.has(barrier)
        and not tracked.pumped.has(barrier)
      if is_paid { tracked.pumped.push(barrier) }
      expect river.grants.in_hand() == grants - Int(is_paid)
    }
    :shelter(reach) => {
      is_paid = grants > 0 and river.climate == :wild and not tracked.boulders.has(reach)
      if is_paid { tracked.boulders.push(reach) }
      expect river.grants.in_hand() == grants - Int(is_paid)
    }
    :keep(reach, id) => {
      if lives_at(river, reach, id) { tracked.kept.push(id) }
      expect river.grants.in_hand() == grants
    }
    :let_go(reach, id) => {
      if lives_at(river, reach, id) { tracked.kept.retain(other => other != id) }
      expect river.grants.in_hand() == grants
    }
    else => {}
  }
}

fn plain_waters(river: River, tracked: Tracked) -> travels.Waters {
  open = river.passages.open
  match river.almanac[river.year - 1] {
    :fair | :flood(_) => travels.Waters { open }
    :warm => travels.Waters { open, delay: -15 }
    :cold => travels.Waters { open, delay: 15 }
    :drought => travels.Waters { open: open.filter(barrier => tracked.pumped.has(barrier)) }
  }
}

table reaches_of(stretch: Stretch) -> List<Reach> {
  :lowlands   => [:mouth, :landing, :heron]
  :brook      => [:alder, :cress, :fern]
  :millstream => [:willow, :mill, :forks]
  :hills      => [:glide, :tarn, :gorge, :source]
}

fn plain_flood(river: River, tracked: Tracked) -> List<Reach> {
  :flood(stretch) = river.almanac[river.year - 1] else return []
  reaches_of(stretch).filter(reach => not tracked.boulders.has(reach))
}

// Who lives where once this year is over, any flood has been, and last year's passengers are grown.
fn plain_residents(
  river: River,
  bites: [Encounter],
  edit tracked: Tracked,
) -> Map<Reach, List<Resident>> {
  var beds = residents(river), next_id = 12
  var parents = river.beds.values().flat_map(bed => [bed.mother.id, bed.father.id])
  flooded = plain_flood(river, tracked)
  for reach in flooded {
    if edit beds.get(reach) is some(bed) { bed.retain(one => parents.has(one.id)) }
  }

  for ride, bite in bites {
    days = bite.fish.kind.ride_days else continue
    reach = travels.place(bite.fish, bite.day + days, bite.waters)
    if flooded.has(reach) and bite.year >= river.year - 1 { tracked.lost.push(ride) }
    if tracked.lost.has(ride) { continue }

    ids = [next_id, next_id + 1, next_id + 2]
    next_id += 3
    if bite.year != river.year - 1 { continue }

    if not beds.has(reach) { parents += [ids[0], ids[1]] }
    edit bed = beds.get_or_insert(reach, [])
    for id in ids {
      bed.push(Resident { id, ride })
      if bed.size <= 12 { continue }
      oldest = bed.find_where(one => not parents.has(one.id) and not tracked.kept.has(one.id))
      _ = bed.remove(oldest else panic("the newcomer is neither a parent nor kept"))
    }
  }

  beds
}

fn run_and_compare(edit river: River, edit tracked: Tracked, orders: [Order]) {
  for order in orders { obey_and_compare(edit river, edit tracked, order) }
  before = copy river
  river.run_year()
  expect river.looks == before.looks + plain_looks(before)
  expect before.meetings().all(meeting => meeting.waters == plain_waters(before, tracked))
  expect residents(river) == plain_residents(before, river.ledger.bites, edit tracked)
  for _, bed in river.beds {
    expect Set.of(bed.kept) == Set.of(bed.mussels.filter(one => tracked.kept.has(one.id)))
  }

  tracked.pumped.clear()

  new_beds = Reach.all.count(reach => river.beds.has(reach) and not before.beds.has(reach))
  expect river.grants.in_hand() == before.grants.in_hand() + 1 + new_beds
}

test "a meddling keeper's years go as the plain year says" (seed: Int) {
  set_time_limit(120s)
  var river = River(seed), rng = random.new(seed), tracked = Tracked {}
  for _ in 0..10 {
    run_and_compare(edit river, edit tracked, keeper.meddling_orders(river, edit rng))
  }
}

test "so do a busy keeper's thirty years on a wild river" {
  set_time_limit(120s)
  seed = each(1..=12)
  var river = River(seed, climate: :wild), tracked = Tracked {}
  for orders in keeper.busy_game(seed, 30, climate: :wild).past {
    run_and_compare(edit river, edit tracked, orders)
  }

  expect not tracked.lost.is_empty() and not tracked.boulders.is_empty()
}

test "so do those of one who keeps mussels, and at times a whole bed" {
  set_time_limit(120s)
  (seed, climate) = (each(1..=6), each(Climate.gentle, Climate.wild))
  var river = River(seed, climate: climate), tracked = Tracked {}, was_all_kept = false
  for orders in keeper.busy_game(seed, 30, climate: climate, keeps: true).past {
    run_and_compare(edit river, edit tracked, orders)
    if river.beds.any((_, bed) => bed.kept.size == 12) { was_all_kept = true }
  }

  expect was_all_kept
}

test "so do any orders, on either kind of river" (
  seed: Int,
  climate: Climate,
  years: List<List<Order>>,
) {
  var river = River(seed, climate: climate), tracked = Tracked {}
  for orders in years[..min(years.size, 30)] { run_and_compare(edit river, edit tracked, orders) }
}

test "so does a winning game, which takes every kind of host, and then the rest of its 30 years" {
  set_time_limit(120s)
  var river = River(1), rng = random.new(1), tracked = Tracked {}
  for orders in keeper.play(1, 30).past { run_and_compare(edit river, edit tracked, orders) }

  while not river.is_over() {
    run_and_compare(edit river, edit tracked, keeper.meddling_orders(river, edit rng))
  }

  expect river.is_won() and river.year == 31
  expect Set.of(river.ledger.bites.map(bite => bite.fish.kind)) == Set.of(fish.Kind.all)
}

test "a fish may come on any day that it's at the bed" {
  // Bonnie reaches Old Landing on day 115, and leaves on day 130.
  var days = Set<Int>()
  for seed in 0..200 {
    var river = River(seed)
    river.obey(:schedule(:landing, :may))
    for meeting in river.meetings().filter(it => it.fish == :bonnie) { days.add(meeting.day) }
  }

  expect days == Set.of(List.filled_by(10, at => 120 + at))
}
