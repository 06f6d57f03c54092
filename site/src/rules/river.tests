fn after(years: Int, orders: [Order], seed: Int = 1) -> River {
  var river = River(seed)
  for order in orders { river.obey(order) }
  for _ in 0..years { river.run_year() }
  river
}

test "left alone, the mussels never move" {
  river = after(30, [])
  expect river.beds.keys() == [:mouth, :landing, :heron] and river.ledger.bites.is_empty()
  expect river.is_over() and river.grants.in_hand() == 32
}

test "a bed appears two years after its ride, and earns a grant" (seed: Int) {
  orders: List<Order> = [:schedule(:landing, :may)]
  expect not after(1, orders, seed: seed).beds.has(:willow)

  river = after(2, orders, seed: seed)
  bed = river.beds.get(:willow) else panic("no bed")
  expect bed.first_ride == 0 and bed.month is none
  expect bed.mussels.map(one => one.ride) == [0, 0, 0, 1, 1, 1, 2, 2, 2]
  expect river.grants.in_hand() == 2 + 2 + 1
}

test "two beds that appear in one year earn a grant each" (seed: Int) {
  var river = after(1, [], seed: seed)
  river.obey(:open(:weir))
  river.obey(:schedule(:landing, :april))
  river.obey(:schedule(:heron, :may))
  river.run_year()
  expect river.beds.size == 3 and river.grants.in_hand() == 1
  river.run_year()
  expect river.beds.keys()[3..] == [:willow, :mill] and river.grants.in_hand() == 1 + 1 + 2

  // More young join those beds, and earn nothing more.
  river.run_year()
  expect river.beds.size == 5 and river.grants.in_hand() == 4 + 1
}

test "a mother gives three broods a year, though more fish would bite" {
  river = after(1, [:schedule(:mouth, :march)])
  expect river.ledger.bites.size == 3
}

test "a fish that turns away leaves the brood for the next" (seed: Int) {
  // Jasper tempts six bass and two carp in March, and none of them two years running.
  river = after(2, [:choose(:mouth, :mother, 2), :schedule(:mouth, :march)], seed: seed)
  expect river.ledger.bites.map(bite => bite.year) == [1, 1, 1, 2, 2, 2]
  expect Set.of(river.ledger.bites.map(bite => bite.fish)).size == 6
}

test "each mother has her own three broods" (seed: Int) {
  river = after(1, [:schedule(:mouth, :march), :schedule(:landing, :may)], seed: seed)
  expect river.ledger.bites.map(bite => bite.mother.id) == [0, 0, 0, 4, 4, 4]
}

test "larvae on a carp come to nothing" {
  // In May the bass have left Reed Mouth, and this lure tempts both carp.
  river = after(3, [:choose(:mouth, :mother, 2), :schedule(:mouth, :may)])
  expect river.ledger.bites.count(bite => bite.year == 1 and bite.fish.kind == :carp) == 2
  on_bass = river.ledger.bites.count(bite => bite.year < 3 and bite.fish.kind == :bass)
  expect river.next_id == mussel.founder_count + on_bass * young_a_ride
}

test "no year is played after the last" {
  orders: List<Order> = [:schedule(:landing, :may)]
  expect after(33, orders).ledger.bites == after(30, orders).ledger.bites
}

test "whatever the keeper does, the beds and the looks stay sound" (
  seed: Int,
  years: List<List<Order>>,
) {
  var river = River(seed)
  for orders in years {
    for order in orders { river.obey(order) }
    (year, beds) = (copy river.year, copy river.beds)
    river.run_year()

    for look in river.looks.filter(look => look.encounter.year == year) {
      month = beds.get(look.encounter.reach())?.month else panic("a resting bed was visited")
      expect month.days().has(look.encounter.day)
    }
  }

  taken = river.looks.filter(look => look.verdict == :bites)
  expect taken.map(look => look.encounter) == river.ledger.bites

  ids = river.beds.values().flat_map(bed => bed.mussels.map(one => one.id))
  expect Set.of(ids).size == ids.size
  expect river.beds.all((_, it) => it.mussels.size <= bed.capacity and it.mother != it.father)
}

test "each youngster takes after the parents of its own ride" (seed: Int) {
  orders: List<Order> = [
    :schedule(:mouth, :april), :schedule(:heron, :may), :choose(:heron, :mother, 10),
  ]
  river = after(6, orders, seed: seed)
  for one in river.beds.values().flat_map(bed => bed.mussels) {
    bite = river.ledger.bites[one.ride else continue]
    (mother, father) = (bite.mother.lure, bite.father.lure)
    expect (2 * one.lure.shape - mother.shape - father.shape).abs() <= 25
    expect (2 * one.lure.twitch - mother.twitch - father.twitch).abs() <= 25
  }
}

// A wild river as its first year of some weather begins, with no order given.
fn awaiting(wanted: Weather, seed: Int) -> River {
  var river = River(seed, climate: :wild)
  while river.weather() != wanted { river.run_year() }
  river
}

test "a pump needs a drought, an open passage and a grant, and is paid for once" (seed: Int) {
  var river = awaiting(:drought, seed)
  grants = river.grants.in_hand()
  river.obey(:pump(:weir))
  expect river.grants.in_hand() == grants
  river.obey(:open(:weir))
  expect river.waters().open.is_empty()
  for _ in 0..2 { river.obey(:pump(:weir)) }
  expect river.waters().open == [:weir] and river.grants.in_hand() == grants - 4

  // The next drought needs a pump of its own, and none can be bought ahead.
  river.run_year()
  while river.weather() != :drought {
    river.obey(:pump(:weir))
    expect river.waters().open == [:weir] and river.pumps.size == 1
    river.run_year()
  }

  expect river.waters().open.is_empty()
}

test "with no grant in hand, a dry passage stays dry" {
  seed = List.filled_by(99, it => it).first_where(it => awaiting(:drought, it).year == 5)
  var river = awaiting(:drought, seed else panic("no such river"))
  orders: List<Order> = [:open(:weir), :open(:culvert), :pump(:weir)]
  for order in orders { river.obey(order) }
  expect river.grants.in_hand() == 0 and river.flow_at(:weir) == :dry and not river.can_pump(:weir)
}

test "boulders need a wild river and a grant, but no bed, and are paid for once" {
  orders: List<Order> = [:shelter(:tarn), :shelter(:tarn), :shelter(:mouth), :shelter(:heron)]
  expect after(0, orders) == River(1)

  var river = River(1, climate: :wild)
  for order in orders { river.obey(order) }
  expect river.boulders == [:tarn, :mouth] and river.grants.in_hand() == 0
}
