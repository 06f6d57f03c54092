import ./fish
import ./valley { Barrier }

fn at_landing(fish: Fish, day: LureDay, open: List<Barrier> = []) -> Encounter {
  parents = mussel.founders(:landing)
  Encounter { year: 1, day, fish, waters: Waters { open }, mother: parents[0], father: parents[1] }
}

test "larvae drop off wherever the fish has got to" {
  expect at_landing(:bonnie, 120).drop() == Drop { day: 150, reach: :willow }
  expect at_landing(:wanda, 65).drop() == Drop { day: 92, reach: :willow }
  expect at_landing(:wanda, 70).drop() == Drop { day: 97, reach: :willow }
  expect at_landing(:wanda, 70, open: [:weir]).drop() == Drop { day: 97, reach: :mill }
  expect at_landing(:cyril, 140).drop() is none
}

test "larvae have settled two years after their ride" {
  ride = at_landing(:bonnie, 120)
  expect not ride.has_settled(:willow, 2) and ride.has_settled(:willow, 3)
  expect not ride.has_settled(:landing, 3)
}

test "a bite makes that fish wary, and no other" {
  var ledger = Ledger()
  expect ledger.offer(at_landing(:bonnie, 120)) == :bites
  expect ledger.offer(at_landing(:bonnie, 121)) == :too_wary
  expect ledger.offer(at_landing(:basil, 121)) == :bites
  expect ledger.offer(at_landing(:cyril, 140)) == :not_tempted
  expect ledger.bites.map(bite => bite.fish) == [:bonnie, :basil]
}

test "the founders tempt the bass, and no other host" {
  founders = Reach.all.flat_map(mussel.founders)
  expect founders.size == mussel.founder_count
  for founder in founders {
    expect fish.admirers(founder.lure).filter(kind => kind.is_host()) == [:bass]
  }
}
