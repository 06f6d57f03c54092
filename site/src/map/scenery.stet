// The land and the water, which only change their colors with the seasons.
import random
import ../art/point { Point }
import ../rules/valley { Reach }
import ./course

data Tree { foot: Point, size: F64, is_pine: Bool, shade: Int }

const peaks = [
  (Point(845.0, 62.0), 0.9),
  (Point(962.0, 96.0), 1.25),
  (Point(915.0, 52.0), 0.8),
  (Point(985.0, 190.0), 0.9),
  (Point(640.0, 44.0), 0.6),
  (Point(812.0, 190.0), 0.55),
]

const trees = plant()

// Trees grow in clumps, and keep clear of the water, the signs and the peaks.
fn plant() -> List<Tree> {
  water = Reach.all.flat_map(course.channel)
  signs = Reach.all.map(reach => course.sign(reach).plus(Point(0.0, 18.0)))
  var rng = random.new(11), planted = List<Tree>()
  for _ in 0..75 {
    clump = Point(90.0 + rng.float() * 910.0, 20.0 + rng.float() * 510.0)
    for _ in 0..9 {
      foot = clump.plus(point.polar(rng.float() * 42.0, rng.float() * 360.0))
      is_crowded = water.any(spot => spot.distance(foot) < 50.0)
        or signs.any(spot => spot.distance(foot) < 62.0)
        or peaks.any(((spot, _)) => spot.distance(foot) < 55.0)
        or planted.any(tree => tree.foot.distance(foot) < 13.0)
      if is_crowded or foot.x < 110.0 { continue }
      is_pine = foot.x - foot.y + rng.float() * 260.0 > 520.0
      planted.push(Tree { foot, size: 0.8 + rng.float() * 0.5, is_pine, shade: rng.below(3) })
    }
  }

  planted.sorted_by(tree => tree.foot.y.to_int_clamped(0, 1000))
}

const coast = "M0 0H44C70 70 30 130 58 200S40 290 66 336 52 420 80 470 70 505 84 520H0Z"

pub view Scenery() {
  <g aria-hidden="true">
    <rect class="land" width={course.width} height={course.height}/>
    <path
      class="hill low"
      d="M250 0C300 70 420 40 480 110S470 330 560 360 640 470 600 520H1000V0Z"
    />
    <path
      class="hill high"
      d="M520 0C560 60 690 70 700 170S660 330 760 370 880 470 860 520H1000V0Z"
    />
    for i, peak in peaks key i { <Peak foot={peak.0} size={peak.1}/> }
    <Water/>
    for i, tree in trees key i { <TreeShape tree={tree}/> }
    <Landmarks/>
  </g>
}

view Water() {
  <g class="banks"><WaterShape extra={9.0}/></g>
  <g class="water"><WaterShape extra={0.0}/></g>
  for reach in Reach.all {
    <path class="current" d={point.path(course.channel(reach))}/>
  }
  <path
    class="waves"
    d="M8 90q6-6 12 0t12 0M6 240q6-6 12 0t12 0M18 440q6-6 12 0t12 0M12 490q6-6 12 0t12 0"
  />
}

view WaterShape(extra: F64) {
  <path class="pool" d={coast} stroke-width={extra}/>
  for reach in Reach.all {
    pool = course.pool(reach)
    (across, down) = course.pool_radii(reach)
    <path
      class="channel"
      d={point.path(course.channel(reach))}
      stroke-width={course.breadth(reach) + extra}
    />
    <ellipse class="pool" cx={pool.x} cy={pool.y} rx={across} ry={down} stroke-width={extra}/>
  }
}

view Peak(foot: Point, size: F64) {
  <g transform="translate({foot.text()}) scale({size})">
    <path class="rock" d="M-58 0L-6-62 6-52 14-58 60 0Z"/>
    <path class="rock-shadow" d="M-6-62L6-52 14-58 60 0H8L-2-30Z"/>
    <path class="snow" d="M-24-40L-6-62 6-52 14-58 29-39 16-43 8-35-3-44-13-36Z"/>
  </g>
}

view TreeShape(tree: Tree) {
  <g transform="translate({tree.foot.text()}) scale({tree.size.to_fixed(2)})">
    <path class="trunk" d="M0 0V-8"/>
    if tree.is_pine {
      <path class="pine" d="M0-28L7-15H4L9-4H-9L-4-15H-7Z"/>
    } else {
      <circle class="crown shade-{tree.shade}" cy="-13" r="9"/>
    }
  </g>
}

view Landmarks() {
  <path class="reeds" d="M78 300l-3-16M83 301v-20M88 299l4-15M74 408l-3-14M79 409v-18M84 407l4-13"/>
  <g transform="translate(500 172)">
    <path class="wall" d="M-13 8V-10H13V8Z"/>
    <path class="roof" d="M-17-9L0-23 17-9Z"/>
    <path class="wheel" d="M6 10a10 10 0 1 0 20 0a10 10 0 1 0-20 0h20M16 0V20M9 3l14 14M23 3L9 17"/>
  </g>
  <g transform="translate(26 170)">
    <path class="roof" d="M-15 0H15L10 7H-10Z"/>
    <path class="wall" d="M0-2V-26L13-2ZM-3-2V-19L-12-2Z"/>
  </g>
}
