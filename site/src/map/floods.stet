// Boulders, the floods that are forecast, and the one that has come.
import ../art/point
import ../rules/prospects
import ../rules/river { River }
import ../rules/valley { Reach, Stretch }
import ./course

// Muddy water over the banks of a whole stretch. Boulders are drawn on top, and stand clear of it.
pub view Surge(stretch: Stretch) {
  reaches = Reach.all.filter(reach => valley.stretch_of(reach) == stretch)

  <g class="surge" aria-hidden="true">
    for reach in reaches {
      pool = course.pool(reach)
      (across, down) = course.pool_radii(reach, margin: 16.0)
      <ellipse data-surge={reach.name} cx={pool.x} cy={pool.y} rx={across} ry={down}/>
    }
    for reach in reaches {
      if not (reach.below is some(below) and reaches.has(below)) { continue }
      line = point.path(course.channel(reach))
      <path class="torrent" d={line} stroke-width={course.breadth(reach) + 26.0}/>
      <path class="foam" d={line}/>
    }
  </g>
}

pub view Boulders(reaches: List<Reach>) {
  for reach in reaches {
    <g
      class="boulders"
      data-boulders={reach.name}
      aria-hidden="true"
      transform="translate({course.pool(reach).text()})"
    >
      <g class="rocks">
        <path d="M-21 7Q-24-4-14-6T-4 7Z"/>
        <path d="M4 8Q2-3 12-4T22 8Z"/>
        <path d="M-10 4Q-12-13 0-14T10 4Z"/>
      </g>
    </g>
  }
}

// Each pool that a forecast flood would sweep is ringed, and tagged with the first such year.
pub view FloodWarnings(river: River) {
  for reach in Reach.all {
    year = prospects.floods_ahead(river, reach).first() else continue
    (across, down) = course.pool_radii(reach, margin: 4.0)

    // The tag goes on the far bank from the reach's sign, whose ring would cover it.
    (_, to_bank) = course.pool_radii(reach)
    bank = if course.sign(reach).y > course.pool(reach).y { -to_bank } else { to_bank }
    <g
      class="warning"
      class.imminent={year == river.year}
      data-flood={reach.name}
      aria-hidden="true"
      transform="translate({course.pool(reach).text()})"
    >
      <ellipse rx={across} ry={down}/>
      <g class="mooring" transform="translate(0 {bank})">
        <g class="tag">
          <rect x="-30" y="-10" width="60" height="20" rx="10"/>
          <path d="M-24-2.5q2-3 4 0t4 0 4 0M-24 3q2-3 4 0t4 0 4 0"/>
          <text x="8" y="4.5">"yr {year}"</text>
        </g>
      </g>
    </g>
  }
}
