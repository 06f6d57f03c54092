// The signs that stand by each reach and barrier.
import ../art/creatures { Shell }
import ../rules/bed { Bed }
import ../rules/river { River }
import ../rules/valley { Barrier, Reach }
import ./course

pub view ReachSign(
  reach: Reach,
  bed: Bed?,
  young: Int,
  flood_note: Text?,
  is_selected: Bool,
  on.select,
) {
  (sign, pool) = (course.sign(reach), course.pool(reach))
  is_goal = valley.headwaters.has(reach)
  state = if bed is some(it) { it.mussels.size.with_noun("mussel", "mussels") } else { "no bed" }

  <g
    class="sign"
    class.has-bed={bed is not none}
    class.goal={is_goal}
    data-reach={reach.name}
    role="button"
    tabindex="0"
    aria-label="{reach.title}, {state}{flood_note.map(note => ", {note}") else ""}"
    aria-pressed={is_selected}
    on.click={on.select()}
    on.keydown.enter.prevent={on.select()}
    on.keydown.space.prevent={on.select()}
  >
    <path class="tether" d="M{sign.text()}L{sign.toward(pool, 0.62).text()}"/>
    <g transform="translate({sign.text()})">
      <circle class="halo" r="29"/>
      if bed is some(it) {
        <Medallion bed={it}/>
      } else {
        <circle class="vacant" r={if is_goal { 17 } else { 7 }}/>
      }
      if young > 0 {
        <g
          class="young"
          key={young}
          transform="translate({if bed is none and not is_goal { "-26 0" } else { "-38 8" }})"
        >
          <rect x="-17" y="-10" width="34" height="20" rx="10"/>
          <text y="5">"+{young}"</text>
        </g>
      }
      if is_goal { <Star is_earned={bed is not none}/> }
      <text class="name" y={if bed is none and not is_goal { 25 } else { 40 }}>
        {reach.title}
      </text>
    </g>
  </g>
}

view Medallion(bed: Bed) {
  <g class="medallion">
    <circle class="disc" r="22"/>
    <g transform="rotate(-18) scale(0.3)"><Shell/></g>
    <text class="month" class.resting={bed.month is none} x="27" y="5">
      {bed.month?.title().first_bytes(3) else "zz"}
    </text>
  </g>
}

view Star(is_earned: Bool) {
  <path
    class="star"
    transform={if is_earned { "translate(-18 -17)" } else { "scale(1)" }}
    d="M0-11L3.2-3.9 10.5-3.4 5 1.7 6.5 9 0 5.2-6.5 9-5 1.7-10.5-3.4-3.2-3.9Z"
  />
}

pub view BarrierSign(barrier: Barrier, river: River, on.select) {
  flow = river.flow_at(barrier)
  is_open = flow != :shut
  spot = course.along(barrier.above, 0.5)
  span = course.breadth(barrier.above) / 2.0 + 10.0
  gap = if is_open { span - 9.0 } else { 0.0 }

  <g
    class="sign barrier"
    class.open={is_open}
    data-barrier={barrier.name}
    role="button"
    tabindex="0"
    aria-label="{barrier.title}, {flow.name}"
    transform="translate({spot.text()})"
    on.click={on.select()}
    on.keydown.enter.prevent={on.select()}
    on.keydown.space.prevent={on.select()}
  >
    <circle class="halo" r="27"/>
    <g transform="rotate({course.heading(barrier.above, 0.5).to_fixed(0)})">
      <path class="dam" d="M0 {-span}V{-gap}M0 {gap}V{span}"/>
      if flow == :dry {
        <path class="mud" d="M-9 0H9" stroke-width={2.0 * span - 14.0}/>
      } else if is_open {
        <path class="chevrons" d="M-7-4l4 4-4 4M1-4l4 4-4 4"/>
      } else {
        <path class="stripes" d="M0 {-span}V{span}"/>
      }
    </g>
    if flow is :dry | :pumped {
      <g transform="translate(-4 {span + 12.0})">
        <g class="flow-tag {flow.name}">
          <rect
            x={if flow == :dry { -19 } else { -34 }}
            y="-10"
            width={if flow == :dry { 38 } else { 68 }}
            height="20"
            rx="10"
          />
          <text y="4.5">{flow.name}</text>
        </g>
      </g>
    }
    if not river.is_over() and not river.passages.built.has(barrier) {
      <g
        class="cost"
        class.affordable={river.can_open(barrier)}
        transform="translate(-6 {span + 12.0})"
      >
        <circle r="11"/>
        <text y="5">"{barrier.cost}"</text>
      </g>
    }
  </g>
}
