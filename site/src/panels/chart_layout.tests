import random
import ../rules/mussel { Mussel }

// The mussels whose ids are in `kept` are kept, and the first two are the parents.
fn expect_clear(lures: [Lure], kept: List<Size> = []) {
  var mussels = List<Mussel>()
  for id, lure in lures { mussels.push(Mussel { id, lure }) }
  var bed = Bed(mussels)
  for id in kept { bed.keep(id) }
  layout = lay_out(bed)
  for lure in kept.filter(id => id >= 2).map(id => lures[id]) {
    for parent in [layout.mother, layout.father] {
      expect distance_squared(parent, lure.shape, 100 - lure.twitch) >= 16
    }
  }

  marks = [layout.mother, layout.father] + layout.names
  for at, mark in marks { expect not marks[..at].any(other => other.overlaps(mark)) }
  for patch in layout.names { expect not lures.any(lure => dot(lure).overlaps(patch)) }
}

test "with twelve lures anywhere, nothing covers a name, and the parents are apart" (
  lures: [Lure; 12],
) {
  set_time_limit(120s)
  expect_clear(lures)
}

test "the same goes for a bed that's bred toward one spot" (spot: Lure, seed: Int) {
  set_time_limit(120s)
  var rng = random.new(seed)
  expect_clear(List.filled_by(12, _ => lure.breed(spot, spot, edit rng)))
}

test "and for twins in a corner" {
  twins = List.filled(12, Lure { shape: each(0, 100), twitch: each(0, 100) })
  expect_clear(twins)
  expect_clear(twins, kept: [0, 2])
}

test "neither parent's badge hides a kept mussel's dot" (spot: Lure, seed: Int) {
  set_time_limit(120s)
  var rng = random.new(seed)
  kept = List.filled_by(rng.below(13), _ => Size(rng.below(12)))
  expect_clear(List.filled_by(12, _ => lure.breed(spot, spot, edit rng)), kept: kept)
}

test "nothing moves that doesn't have to" {
  var bed = Bed(mussel.founders(:landing))
  if each(false, true) {
    for id in 4..8 { bed.keep(id) }
  }

  layout = lay_out(bed)
  expect (layout.mother.x, layout.mother.y, layout.father.x, layout.father.y) == (50, 48, 58, 40)
  expect layout.names == Kind.all.map(name)
}
