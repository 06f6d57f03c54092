import random
import ../rules/mussel { Mussel }

fn expect_clear(lures: [Lure]) {
  var mussels = List<Mussel>()
  for id, lure in lures { mussels.push(Mussel { id, lure }) }
  layout = lay_out(Bed(mussels))
  marks = [layout.mother, layout.father] + layout.names
  for at, mark in marks { expect not marks[..at].any(other => other.overlaps(mark)) }
  for patch in layout.names { expect not lures.any(lure => dot(lure).overlaps(patch)) }
}

test "with twelve lures anywhere, nothing covers a name, and the parents are apart" (
  lures: [Lure; 12],
) {
  set_time_limit(120s)
  expect_clear(lures)
}

test "the same goes for a bed that's bred toward one spot" (spot: Lure, seed: Int) {
  set_time_limit(120s)
  var rng = random.new(seed)
  expect_clear(List.filled_by(12, _ => lure.breed(spot, spot, edit rng)))
}

test "and for twins in a corner" {
  expect_clear(List.filled(12, Lure { shape: each(0, 100), twitch: each(0, 100) }))
}

test "nothing moves that doesn't have to" {
  layout = lay_out(Bed(mussel.founders(:landing)))
  expect (layout.mother.x, layout.mother.y, layout.father.x, layout.father.y) == (50, 48, 58, 40)
  expect layout.names == Kind.all.map(name)
}
