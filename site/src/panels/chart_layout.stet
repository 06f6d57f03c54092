// Where things go on the taste chart, so that no dot covers a fish's name, and no parent hides
// the other or a kept mussel.
import ../rules/bed { Bed }
import ../rules/fish { Kind }
import ../rules/lure { Lure }

const chart_size = 100

// A patch of the chart, by its middle and how far it reaches each way.
pub data Patch { x: Int, y: Int, across: Int, down: Int }

// `mother` and `father` are their lettered badges, and `names` has a patch for each kind in turn.
pub data Layout { mother: Patch, father: Patch, names: List<Patch> }

// Twitch runs up the chart, and SVG's y runs down.
pub fn y_of(twitch: Int) -> Int { chart_size - twitch }

fn Patch.overlaps(self, other: Patch) -> Bool {
  (@x - other.x).abs() < @across + other.across and (@y - other.y).abs() < @down + other.down
}

// A dot and a badge each have room to swell when they're pointed at.
fn dot(lure: Lure) -> Patch {
  Patch { x: lure.shape, y: y_of(lure.twitch), across: 3, down: 3 }
}

fn badge(lure: Lure) -> Patch { Patch { ..dot(lure), across: 4, down: 4 } }

// Each name would rather be on the side of its circle that the fewest lures will cross.
table name_shift(kind: Kind) -> Int {
  :darter            => -9
  :trout or :sunfish => -6
  :bass              => 13
  :walleye or :carp  => 10
}

fn name(kind: Kind) -> Patch {
  Patch {
    x: kind.shape,
    y: y_of(kind.twitch) + name_shift(kind),
    across: (kind.title.size * 3).ceil_div(2),
    down: 3,
  }
}

pub fn lay_out(bed: Bed) -> Layout {
  var taken = bed.mussels.map(one => dot(one.lure))

  var mother = badge(bed.mother.lure), father = badge(bed.father.lure)
  if hides_kept(mother, bed) { mother = nearest_clear(mother, taken + [father]) }

  // It's her lure that the fish see, so of the two, he steps aside.
  if father.overlaps(mother) or hides_kept(father, bed) {
    father = nearest_clear(father, taken + [mother])
  }

  taken += [mother, father]
  first_name = taken.size
  for kind in Kind.all { taken.push(nearest_clear(name(kind), taken, home: kind)) }
  Layout { mother, father, names: taken[first_name..] }
}

// Half of a square is enough to see, so a badge only hides one if it covers the dot's middle.
fn hides_kept(patch: Patch, bed: Bed) -> Bool {
  bed.others().any(one => {
    bed.kept.has(one) and patch.overlaps(Patch { ..dot(one.lure), across: 0, down: 0 })
  })
}

// A name stays in the circle that's its `home`, if there's room there.
fn nearest_clear(wanted: Patch, taken: [Patch], home: Kind? = none) -> Patch {
  if not taken.any(it => it.overlaps(wanted)) { return wanted }
  var clear = List<Patch>()
  for x in wanted.across..=chart_size - wanted.across by 2 {
    for y in wanted.down..=chart_size - wanted.down by 2 {
      moved = Patch { ..wanted, x, y }
      if not taken.any(it => it.overlaps(moved)) { clear.push(moved) }
    }
  }

  clear.min_by(it => (is_astray(it, home), distance_squared(it, wanted.x, wanted.y)))
    else panic("twelve dots can't fill the chart")
}

fn is_astray(patch: Patch, home: Kind?) -> Bool {
  kind = home else return false
  distance_squared(patch, kind.shape, y_of(kind.twitch)) > (kind.leeway - patch.down).pow(2)
}

fn distance_squared(patch: Patch, x: Int, y: Int) -> Int {
  (patch.x - x).pow(2) + (patch.y - y).pow(2)
}
