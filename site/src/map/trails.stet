// Arrows that show rides on the map.
import ../art/point { Point }
import ../rules/fish { Kind }
import ../rules/outlook
import ../rules/ledger { Encounter }
import ../rules/river { River }
import ../rules/valley { Reach }
import ./course

// Where this year's plans could take larvae.
pub view PlannedRides(river: River) {
  <g class="planned" aria-hidden="true">
    for reach in river.beds.keys() {
      for expected in outlook.takers(river, reach) {
        for drop in expected.drops {
          <Trail
            kind={expected.kind}
            from={reach}
            to={drop}
            is_unusual={drop != expected.usual_drop}
          />
        }
      }
    }
  </g>
}

// Rides that really happened.
pub view Rides(rides: List<Encounter>, ...g) {
  <g aria-hidden="true" ...>
    for i, ride in rides key i {
      if ride.drop() is some(drop) {
        <Trail kind={ride.fish.kind} from={ride.reach()} to={drop.reach}/>
      }
    }
  </g>
}

view Trail(kind: Kind, from: Reach, to: Reach, is_unusual: Bool = false) {
  (start, end) = (course.pool(from), course.pool(to))
  (pull, push) = handles(start, end, 26.0 + 9.0 * F64(Int(kind)))
  angle = (end.y - push.y).atan2(end.x - push.x) * 180.0 / 3.14159265
  curve = "M{start.text()}C{pull.text()} {push.text()} {end.text()}"

  <g
    class="trail kind-{kind.name}"
    class.unusual={is_unusual}
    data-trail="{kind.name} {from.name} {to.name}"
  >
    <path class="casing" d={curve}/>
    <path class="line" d={curve}/>
    <path
      class="head"
      d="M3 0L-11-7-8 0-11 7Z"
      transform="translate({end.text()}) rotate({angle.to_fixed(0)})"
    />
  </g>
}

// The curve bows to one side by `bow`, which differs by kind so that two kinds' arrows don't hide
// each other. A ride that ends where it began is a loop.
fn handles(start: Point, end: Point, bow: F64) -> (Point, Point) {
  if start == end {
    return (start.plus(Point(-bow, -62.0)), end.plus(Point(bow, -62.0)))
  }

  aside = Point(end.y - start.y, start.x - end.x).times(bow / start.distance(end))
  (start.toward(end, 0.3).plus(aside), start.toward(end, 0.7).plus(aside))
}
