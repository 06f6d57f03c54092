import ./lure { Lure }

fn numbered(id: Size) -> Mussel { Mussel { id, lure: Lure { shape: 50, twitch: 50 } } }

fn parents(bed: Bed) -> (Int, Int) { (bed.mother.id, bed.father.id) }

test "a mussel is never both parents" {
  var bed = Bed([numbered(0), numbered(1), numbered(2)])
  bed.choose(:mother, 2)
  expect parents(bed) == (2, 1)
  bed.choose(:mother, 1)
  expect parents(bed) == (1, 2)
  bed.choose(:father, 1)
  expect parents(bed) == (2, 1)
  bed.choose(:father, 1)
  expect parents(bed) == (2, 1)
}

test "a mussel from another bed can't be chosen" {
  var bed = Bed([numbered(0), numbered(1)])
  bed.choose(:father, 7)
  expect parents(bed) == (0, 1)
}

test "a full bed loses its oldest, but never a parent" {
  var bed = Bed([numbered(0), numbered(1), numbered(2)])
  bed.choose(:father, 2)
  for id in 3..14 { bed.welcome(numbered(id)) }
  expect bed.mussels.map(one => one.id) == [0, 2, 4, 5, 6, 7, 8, 9, 10, 11, 12, 13]
}
