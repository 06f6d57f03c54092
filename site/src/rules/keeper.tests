// A plain-minded keeper who plays by the timetable. It shows that the game can be won, and gives
// the page tests a whole game to look at.
import random { Rng }
import ./bed { Role }
import ./calendar { Month }
import ./diary { Diary }
import ./fish { Kind }
import ./outlook
import ./games { river_of }
import ./mussel { Mussel }
import ./prospects
import ./river { Order, River }
import ./travels
import ./valley { Barrier, Reach }
import ./weather { Climate, Weather }

data Plan { reach: Reach, mother: Mussel, father: Mussel, month: Month, worth: F64 }

// It stops early once each of its goals has a bed.
pub fn play(
  seed: Int,
  years: Int,
  goals: [Reach] = valley.headwaters,
  climate: Climate = :gentle,
) -> Diary {
  var game = Diary { seed, climate }, state = River(seed, climate: climate)
  while state.year <= years and not goals.all(goal => state.beds.has(goal)) {
    game.pending = orders_for(state, goals)
    state = diary.obeying(state, game.pending)
    state.run_year()
    game.close_year()
  }

  game
}

// A game that has just been won, in a year from 12 on. It's a quick win, with every bed rested for
// a while before the last rides.
pub fn winning_in(year: Int) -> Diary {
  quick = play(2, calendar.last_year)
  last_rides = quick.past.size - 2
  rest = Reach.all.map(reach => Order.schedule(reach, none))
  pause = List.filled(year - 1 - quick.past.size, quick.past[last_rides] + rest)
  game = Diary { ..quick, past: quick.past[..last_rides] + pause + quick.past[last_rides..] }
  expect river_of(game).is_won()
  expect not river_of(Diary { ..game, past: game.past[..year - 2] }).is_won()
  game
}

fn orders_for(state: River, goals: [Reach]) -> List<Order> {
  unbuilt = Barrier.all.filter(barrier => not state.passages.built.has(barrier))
  at_risk = Reach.all.filter(reach => prospects.young_at_risk(state, reach) > 0)
  var orders = at_risk.map(reach => Order.shelter(reach))
  orders += Barrier.all
    .filter(barrier => state.flow_at(barrier) == :dry)
    .map(barrier => Order.pump(barrier))
  orders += unbuilt.map(barrier => Order.open(barrier))
  orders += state.beds.keys().map(reach => Order.schedule(reach, none))

  ready = diary.obeying(state, orders)
  var busy = List<Reach>()
  for ferry in [Kind.trout, :darter, :walleye] {
    goal = travels.route(ferry).last() else continue
    if ready.beds.has(goal) or not goals.has(goal) { continue }
    free = ready.beds.keys().filter(reach => not busy.has(reach))
    plan = free.flat_map(reach => plans(ready, reach, ferry)).max_by(it => it.worth) else continue
    busy.push(plan.reach)
    orders.push(:choose(plan.reach, :mother, plan.mother.id))
    orders.push(:choose(plan.reach, :father, plan.father.id))
    orders.push(:schedule(plan.reach, plan.month))
  }

  orders
}

// A plan is worth more as its young are nearer to the ferry's taste, and further up its route.
fn plans(state: River, reach: Reach, ferry: Kind) -> List<Plan> {
  bed = state.beds.get(reach) else return []
  ranked = bed.mussels.sorted_by(one => one.lure.gap(ferry.favorite()))
  var found = List<Plan>()
  for rank, mother in ranked[..min(ranked.size, 4)] {
    father = ranked[if rank == 0 { 1 } else { 0 }]
    miss = (distance(mother, ferry) + distance(father, ferry)) / 2.0
    for host in fish.admirers(mother.lure).filter(kind => kind.is_host()) {
      for month in Month.all {
        expected = outlook.of(state, reach, mother.lure, host, month)
        if expected.takers == 0 { continue }
        stop = travels.route(ferry).find(expected.drops.last() else continue) else -1
        worth = F64(stop) * 4.0 + F64(min(expected.takers, 3)) - max(miss, 12.0)
        found.push(Plan { reach, mother, father, month, worth })
      }
    }
  }

  found
}

fn distance(one: Mussel, ferry: Kind) -> F64 { F64(one.lure.gap(ferry.favorite())).sqrt() }

// Generated orders seldom name a bed that's there, or a mussel that's in it. So this other keeper
// gives every bed new parents and a month each year, and opens or shuts each passage. On a
// wild river it pumps some, and now and then puts boulders somewhere.
pub fn meddling_orders(state: River, edit rng: Rng) -> List<Order> {
  var orders = List<Order>()
  for barrier in Barrier.all {
    orders.push(if rng.below(4) == 0 { :shut(barrier) } else { :open(barrier) })
  }

  if state.climate == :wild {
    orders += Barrier.all.filter(_ => rng.below(2) == 0).map(barrier => Order.pump(barrier))
    if rng.below(4) == 0 { orders.push(:shelter(Reach.all[rng.below(Reach.all.size)])) }
  }

  for reach, bed in state.beds {
    orders.push(:schedule(reach, Month.all[rng.below(Month.all.size)]))
    for role in Role.all {
      orders.push(:choose(reach, role, bed.mussels[rng.below(bed.mussels.size)].id))
    }
  }

  orders
}

// Each year, a bed has none, some or all of its mussels kept, and others let go. Some of these
// orders name a mussel that lives elsewhere, or has gone.
fn keeping_orders(state: River, edit rng: Rng) -> List<Order> {
  var orders = List<Order>()
  for reach, bed in state.beds {
    fondness = rng.below(4)
    for id in bed.mussels.map(one => one.id) + [rng.below(100)] {
      if rng.below(3) < fondness {
        orders.push(:keep(reach, id))
      } else if rng.below(2) == 0 {
        orders.push(:let_go(reach, id))
      }
    }
  }

  orders
}

// Some seeds whose wild rivers have this weather in year 3.
pub fn seeds_with(third: Weather) -> List<Int> {
  List.filled_by(200, seed => seed).filter(seed => weather.almanac(seed, :wild)[2] == third)[..3]
}

// That keeper's game after so many years, with the next year planned. To keep the river busy, each
// lure is moved to a month when a fish that likes it is passing.
pub fn busy_game(seed: Int, years: Int, climate: Climate = :gentle, keeps: Bool = false) -> Diary {
  var game = Diary { seed, climate }, state = River(seed, climate: climate), rng = random.new(seed)
  loop {
    game.pending = meddling_orders(state, edit rng)
    if keeps { game.pending += keeping_orders(state, edit rng) }
    ready = diary.obeying(state, game.pending)
    for reach, bed in ready.beds {
      admirers = fish.admirers(bed.mother.lure).flat_map(kind => kind.fish())
      months = Month.all.filter(month => {
        admirers.any(one => travels.place(one, month.first_day, ready.waters()) == reach)
      })

      if not months.is_empty() { game.add(:schedule(reach, months[rng.below(months.size)])) }
    }

    if game.past.size == years { return game }
    state = diary.obeying(state, game.pending)
    state.run_year()
    game.close_year()
  }
}

test "following the timetable wins the game, though not quickly" {
  set_time_limit(120s)
  seed = each(1, 2, 3)
  game = play(seed, calendar.last_year)
  expect river_of(game).is_won()
  expect 8 <= game.past.size <= 20
}

test "with boulders and pumps, it wins on a wild river too" {
  set_time_limit(120s)
  seed = each(1, 2, 3)
  game = play(seed, calendar.last_year, climate: :wild)
  expect river_of(game).is_won()
}
