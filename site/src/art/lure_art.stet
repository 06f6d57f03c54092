// A lure is drawn from its genes, so every step from worm to crayfish looks a little different.
import ../rules/lure { Lure }
import ./point { Point }

// Rises from 0 to 1 as the lure's shape goes from one value to the other.
fn ramp(lure: Lure, from: F64, to: F64) -> F64 {
  ((F64(lure.shape) - from) / (to - from)).clamp(0.0, 1.0)
}

// `part` runs from 0 at the nose, on the left, to 1 at the tail. Only worms have a kink.
fn spine(lure: Lure, part: F64) -> Point {
  length = 84.0 - 30.0 * ramp(lure, 10.0, 100.0)
  kink = 8.0 * (1.0 - ramp(lure, 0.0, 48.0))
  Point((part - 0.52) * length, kink * (part * 9.0).sin())
}

// Half of the body's depth.
fn girth(lure: Lure, part: F64) -> F64 {
  bulge = max((part.pow(0.62) * 3.14159).sin(), 0.0)
  3.2 * min(part * 20.0, 1.0) + (0.5 + 13.0 * ramp(lure, 5.0, 85.0)) * bulge
}

fn flank(lure: Lure, part: F64, side: F64) -> Point {
  spine(lure, part).plus(Point(0.0, side * girth(lure, part)))
}

fn outline(lure: Lure) -> Text {
  parts = point.steps(28)
  back = parts.map(part => flank(lure, part, -1.0))
  belly = parts.reversed().map(part => flank(lure, part, 1.0))
  "{point.path(back + belly)}Z"
}

fn markings(lure: Lure) -> Text {
  match lure.markings {
    :plain => ""
    :striped => point.path(point.steps(16).map(part => spine(lure, 0.24 + part * 0.72)))
    :spotted => point.steps(5)
      .map(part => {
        "M{flank(lure, 0.27 + part * 0.6, 0.45 * (part * 15.7).cos()).text()}h.1"
      })
      .join("")
    :barred => point.steps(4)
      .map(part => {
        point.path([flank(lure, 0.28 + part * 0.56, -0.75), flank(lure, 0.28 + part * 0.56, 0.75)])
      })
      .join("")
  }
}

// The seconds that one twitch takes.
fn period(lure: Lure) -> F64 { 2.6 * 0.09.pow(F64(lure.twitch) / 100.0) }

// It's centered on the origin, and about 100 long.
pub view LureShape(lure: Lure) {
  (fin, claw) = (ramp(lure, 14.0, 50.0), ramp(lure, 62.0, 92.0))
  eye = flank(lure, 0.13, -0.25)

  <g class="lure" style.animation-duration="{period(lure).round_to(2)}s">
    <g transform="translate({spine(lure, 0.98).text()}) scale({fin.to_fixed(2)})">
      <path class="fin tail" d="M-2 0L16-13Q{(9.0 + 14.0 * claw).to_fixed(0)} 0 16 13Z"/>
    </g>
    <path
      class="fin"
      d="M-10 3L2-10 13 5Z"
      transform="translate({flank(lure, 0.45, -1.0).text()}) scale({(fin * (1.0 - claw)).to_fixed(2)})"
    />
    if claw > 0.0 { <Limbs lure={lure} size={claw}/> }
    <path
      class="flap"
      d={outline(lure)}
      fill="hsl({12 + lure.shape * (100 - lure.shape) / 70} {78 - lure.shape / 6}% {84 - lure.shape / 6}%)"
    />
    <path class="markings {lure.markings.name}" d={markings(lure)}/>
    <circle class="eyespot" cx={eye.x} cy={eye.y} r={0.8 + 2.8 * fin}/>
  </g>
}

view Limbs(lure: Lure, size: F64) {
  for side in [-1, 1] {
    <g transform="translate({flank(lure, 0.16, F64(side) * 0.7).text()}) scale({size} {size * F64(side)})">
      <path class="fin" d="M4 0L-6 6C-10 1-20 1-25 6L-15 8-23 13C-16 17-7 15-4 10L6 4Z"/>
      <path class="legs" d="M12 2l1 8 -3 4M20 1l3 8-2 4M28-3l4 8-1 4"/>
    </g>
  }
}

pub view LureIcon(lure: Lure) {
  <svg class="lure-icon" viewBox="-56 -28 112 56" role="img" aria-label={lure.description()}>
    <LureShape lure={lure}/>
  </svg>
}

test "a faster twitch is a shorter beat, and a fatter shape is a deeper body" {
  worm = Lure { shape: 0, twitch: 0 }
  crayfish = Lure { shape: 100, twitch: 100 }
  expect period(worm).to_fixed(2) == "2.60" and period(crayfish).to_fixed(2) == "0.23"
  expect girth(worm, 0.3) < 4.0 and girth(crayfish, 0.3) > 16.0
}
