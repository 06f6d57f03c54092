// Points, and the SVG paths that join them.

pub data Point { x: F64, y: F64 }

pub fn Point.new(x: F64, y: F64) -> Point { Point { x, y } }

pub fn Point.plus(self, other: Point) -> Point { Point(@x + other.x, @y + other.y) }

pub fn Point.times(self, factor: F64) -> Point { Point(@x * factor, @y * factor) }

pub fn Point.toward(self, other: Point, part: F64) -> Point {
  @times(1.0 - part).plus(other.times(part))
}

pub fn Point.distance(self, other: Point) -> F64 {
  ((@x - other.x) * (@x - other.x) + (@y - other.y) * (@y - other.y)).sqrt()
}

pub fn Point.text(self) -> Text { "{@x.to_fixed(1)} {@y.to_fixed(1)}" }

// The point at this distance from the origin, turning clockwise from the right.
pub fn polar(distance: F64, degrees: F64) -> Point {
  radians = degrees * 3.14159265 / 180.0
  Point(distance * radians.cos(), distance * radians.sin())
}

pub fn path(points: [Point]) -> Text { "M{points.map(point => point.text()).join("L")}" }

// Evenly spaced numbers from 0 to 1, with both ends.
pub fn steps(count: Size) -> List<F64> { List.filled_by(count + 1, at => F64(at) / F64(count)) }

expect path([Point(0.0, 1.0), Point(0.0, 1.0).toward(Point(4.0, 9.0), 0.25)]) == "M0.0 1.0L1.0 3.0"
