import ./lure { Lure }

fn numbered(id: Size) -> Mussel { Mussel { id, lure: Lure { shape: 50, twitch: 50 } } }

fn parents(bed: Bed) -> (Int, Int) { (bed.mother.id, bed.father.id) }

test "a mussel is never both parents" {
  var bed = Bed([numbered(0), numbered(1), numbered(2)])
  bed.choose(:mother, 2)
  expect parents(bed) == (2, 1)
  bed.choose(:mother, 1)
  expect parents(bed) == (1, 2)
  bed.choose(:father, 1)
  expect parents(bed) == (2, 1)
  bed.choose(:father, 1)
  expect parents(bed) == (2, 1)
}

test "a mussel from another bed can't be chosen" {
  var bed = Bed([numbered(0), numbered(1)])
  bed.choose(:father, 7)
  expect parents(bed) == (0, 1)
}

test "a full bed loses its oldest, but never a parent" {
  var bed = Bed([numbered(0), numbered(1), numbered(2)])
  bed.choose(:father, 2)
  for id in 3..14 { bed.welcome(numbered(id)) }
  expect bed.mussels.map(one => one.id) == [0, 2, 4, 5, 6, 7, 8, 9, 10, 11, 12, 13]
}

fn ids(mussels: [Mussel]) -> List<Int> { mussels.map(one => one.id) }

fn full_bed() -> Bed { Bed(List.filled_by(12, id => numbered(id))) }

test "a kept mussel is passed over, and once it's let go, it's as old as it was" {
  var bed = full_bed()
  for id in [2, 4, 4] { bed.keep(id) }
  for id in 12..14 { bed.welcome(numbered(id)) }
  expect ids(bed.mussels) == [0, 1, 2, 4, 6, 7, 8, 9, 10, 11, 12, 13]

  // It was kept twice over, and is let go by one order.
  bed.let_go(4)
  expect bed.mussels.size == 12 and ids(bed.kept) == [2]
  bed.welcome(numbered(14))
  expect ids(bed.mussels) == [0, 1, 2, 6, 7, 8, 9, 10, 11, 12, 13, 14]
}

test "a bed of twelve parents and kept mussels takes no young, until one is let go" {
  var bed = full_bed()
  for id in 2..12 { bed.keep(id) }
  bed.welcome(numbered(12))
  expect bed.mussels == full_bed().mussels
  bed.let_go(7)
  for id in 13..16 { bed.welcome(numbered(id)) }
  expect ids(bed.mussels) == [0, 1, 2, 3, 4, 5, 6, 8, 9, 10, 11, 15]
}

test "a mussel can't be kept before it's in the bed" {
  var bed = full_bed()
  bed.keep(12)
  bed.welcome(numbered(12))
  expect bed.kept.is_empty()
}

test "a flood takes a kept mussel, and a kept parent stays kept" {
  var bed = full_bed()
  for id in [1, 5] { bed.keep(id) }
  bed.lose_all_but_parents()
  expect ids(bed.mussels) == [0, 1] and ids(bed.kept) == [1]
}
