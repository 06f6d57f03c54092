// Where the river runs on the map.
import ../art/point { Point }
import ../rules/valley { Reach }

// The map's size in its own units. Style sheets have these as --map-width and --map-height.
pub const width = 1000.0
pub const height = 520.0

// `heading` is the way upstream, in degrees, and `sign` is where the reach's name and bed go.
data Site { pool: Point, heading: F64, sign: Point }

fn at(x: F64, y: F64, heading: F64, sign_x: F64, sign_y: F64) -> Site {
  Site { pool: Point(x, y), heading, sign: Point(sign_x, sign_y) }
}

table site(reach: Reach) -> Site {
  :mouth   => at(92.0, 352.0, -10.0, 150.0, 436.0)
  :landing => at(208.0, 276.0, -5.0, 178.0, 188.0)
  :heron   => at(330.0, 330.0, 0.0, 312.0, 400.0)
  :alder   => at(462.0, 420.0, 10.0, 440.0, 468.0)
  :cress   => at(598.0, 418.0, -5.0, 592.0, 466.0)
  :fern    => at(738.0, 446.0, 0.0, 812.0, 446.0)
  :willow  => at(412.0, 212.0, -30.0, 352.0, 138.0)
  :mill    => at(552.0, 236.0, 10.0, 548.0, 298.0)
  :forks   => at(652.0, 172.0, -20.0, 594.0, 98.0)
  :glide   => at(778.0, 252.0, 15.0, 752.0, 306.0)
  :tarn    => at(904.0, 262.0, 0.0, 912.0, 326.0)
  :gorge   => at(762.0, 92.0, -15.0, 728.0, 36.0)
  :source  => at(888.0, 84.0, -10.0, 904.0, 134.0)
}

pub fn pool(reach: Reach) -> Point { site(reach).pool }

pub fn sign(reach: Reach) -> Point { site(reach).sign }

// The river narrows as it climbs, and the brook is narrower still.
pub fn breadth(reach: Reach) -> F64 {
  if reach is :alder | :cress | :fern { 11.0 } else { 34.0 - 3.3 * F64(reach.height()) }
}

pub fn pool_radius(reach: Reach) -> F64 {
  if reach is :tarn | :mill { 36.0 } else { 14.0 + breadth(reach) * 0.85 }
}

// The radii of a pool's ellipse, across and down, or of one that's `margin` outside it.
pub fn pool_radii(reach: Reach, margin: F64 = 0.0) -> (F64, F64) {
  radius = pool_radius(reach)
  (radius * 1.2 + margin, radius * 0.85 + margin)
}

// A point on the channel that leads up to a reach, from 0 at the pool below to 1 at its own.
pub fn along(reach: Reach, part: F64) -> Point {
  upper = site(reach)
  lower = site(reach.below else return upper.pool)
  pull = lower.pool.distance(upper.pool) * 0.5
  leaving = lower.pool.plus(point.polar(pull, lower.heading))
  arriving = upper.pool.plus(point.polar(-pull, upper.heading))

  // This is a cubic Bézier curve.
  middle = leaving.toward(arriving, part)
  early = lower.pool.toward(leaving, part).toward(middle, part)
  late = middle.toward(arriving.toward(upper.pool, part), part)
  early.toward(late, part)
}

// The way upstream at that point, in degrees.
pub fn heading(reach: Reach, part: F64) -> F64 {
  (from, to) = (along(reach, part - 0.01), along(reach, part + 0.01))
  (to.y - from.y).atan2(to.x - from.x) * 180.0 / 3.14159265
}

// The water between a reach's pool and the one below.
pub fn channel(reach: Reach) -> List<Point> { point.steps(24).map(part => along(reach, part)) }

test "each channel joins its pool to the one below" {
  for reach in Reach.all {
    expect along(reach, 1.0) == pool(reach) and along(reach, 0.0) == pool(reach.below else reach)
  }
}
