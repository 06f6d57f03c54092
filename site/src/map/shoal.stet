// The fish on the map.
import ../art/creatures { FishShape }
import ../art/point { Point }
import ../rules/calendar { Day }
import ../rules/fish { Fish }
import ../rules/travels { Waters }
import ../rules/valley { Barrier }
import ./course

pub data Pose { spot: Point, heading: F64, is_descending: Bool }

// `time` is in days, and may be between two of them.
pub fn pose(fish: Fish, time: F64, waters: Waters) -> Pose {
  today: Day = time.to_int_clamped(0, calendar.days_in_year - 2)
  (now, next) = (travels.progress(fish, today, waters), travels.progress(fish, today + 1, waters))
  progress = (F64(now) + F64(next - now) * (time - F64(today))) / F64(travels.whole_reach)

  route = travels.route(fish.kind)
  passed = progress.floor().to_int_clamped(0, route.size - 2)
  (lower, upper) = (route[passed], route[passed + 1])

  // A fish lingers in each pool and darts between them, so it's drawn in the reach that it's in.
  part = ((progress - F64(passed) - 0.25) * 2.0).clamp(0.0, 1.0)
  ease = 1.0 - 4.0 * part * (1.0 - part)
  room = course.pool_radius(if part < 0.5 { lower } else { upper }) * (0.2 + 0.8 * ease)
  Pose {
    spot: course.along(upper, part).plus(berth(fish).times(room)),
    heading: course.heading(upper, part),
    is_descending: next < now,
  }
}

// Each fish has its own place in a pool, on a sunflower's spiral.
fn berth(fish: Fish) -> Point {
  turn = F64(Int(fish) * 5 % Fish.all.size)
  spot = point.polar(((turn + 0.5) / F64(Fish.all.size)).sqrt(), turn * 137.5)
  Point(spot.x * 0.95, spot.y * 0.7)
}

pub view Shoal(time: F64, waters: Waters, carriers: List<Fish>) {
  <g aria-hidden="true">
    for fish in Fish.all {
      <Swimmer fish={fish} pose={pose(fish, time, waters)} has_passengers={carriers.has(fish)}/>
    }
  </g>
}

view Swimmer(fish: Fish, pose: Pose, has_passengers: Bool) {
  size = if fish.kind is :darter | :sunfish { 0.19 } else { 0.25 }

  <g class="swimmer" data-fish={fish.name} transform="translate({pose.spot.text()})">
    if has_passengers { <circle class="passengers" r="17"/> }
    <g transform="rotate({pose.heading.to_fixed(0)}) scale({if pose.is_descending { -size } else { size }} {size})">
      <FishShape kind={fish.kind}/>
    </g>
  </g>
}

test "a fish is drawn nearer to the pool that it's in than to any other on its route" {
  delay: travels.Delay = each(-15, 0, 15)
  for waters in [Waters { delay }, Waters { open: Barrier.all, delay }] {
    for fish in Fish.all {
      for day in 0..359 {
        progress = travels.progress(fish, day, waters) % 100
        if 40 < progress < 60 { continue }
        spot = pose(fish, F64(day), waters).spot
        nearest = travels.route(fish.kind)
          .min_by(reach => course.pool(reach).distance(spot).to_int_clamped(0, 2000))
        expect nearest == travels.place(fish, day, waters)
      }
    }
  }
}
