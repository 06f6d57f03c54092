// Shape against twitch: what each kind of fish likes, where a bed's lures fall, and where its
// young will.
import ../rules/bed { Bed, Role }
import ../rules/fish { Kind }
import ../rules/lure
import ../rules/mussel { Mussel }
import ./chart_layout { Patch, y_of }

// `pointed` is the id of the mussel that was last under the pointer, here or in the list, or whose
// card last had the focus. It stays lit, so that the keeper can find its card.
pub view TasteChart(bed: Bed, shows_young: Bool, edit pointed: Int?) {
  live layout = chart_layout.lay_out(bed)
  (left, right) = lure.inherited_range(bed.mother.lure.shape, bed.father.lure.shape)
  (bottom, top) = lure.inherited_range(bed.mother.lure.twitch, bed.father.lure.twitch)
  label = if shows_young {
    "The young will have a shape from {left} to {right}, and a twitch from {bottom} to {top}"
  } else {
    "Each kind of fish’s taste, and this bed’s lures"
  }

  <svg class="chart" viewBox="-7 -1 108 108" role="img" aria-label={label}>
    <Axes/>
    <svg width="100" height="100" viewBox="0 0 100 100">
      for kind in Kind.all {
        <g class="taste kind-{kind.name}" class.dead-end={not kind.is_host()}>
          <circle cx={kind.shape} cy={y_of(kind.twitch)} r={kind.leeway}/>
        </g>
      }
    </svg>
    if shows_young {
      <rect
        class="young"
        x={left}
        y={y_of(top)}
        width={right - left}
        height={top - bottom}
        rx="1.5"
      />
    }
    for at, kind in Kind.all key at {
      <g class="taste kind-{kind.name}" class.dead-end={not kind.is_host()}>
        <text x={@layout.names[at].x} y={F64(@layout.names[at].y) + 1.5}>{kind.title}</text>
      </g>
    }
    // The kept go on top, so that no other dot covers their squares.
    for one in bed.others().sorted_by(one => bed.kept.has(one)) {
      <Dot one={one} is_kept={bed.kept.has(one)} pointed={edit @pointed}/>
    }
    <Parent bed={bed} role={:father} badge={@layout.father} pointed={edit @pointed}/>
    <Parent bed={bed} role={:mother} badge={@layout.mother} pointed={edit @pointed}/>
  </svg>
}

view Axes() {
  <rect class="field" width="100" height="100" rx="1.5"/>
  <g class="axis">
    <text y="105.5">"worm"</text>
    <text x="50" y="105.5" text-anchor="middle">"minnow"</text>
    <text x="100" y="105.5" text-anchor="end">"crayfish"</text>
    <g transform="translate(-2.5 100) rotate(-90)">
      <text>"drifting"</text>
      <text x="50" text-anchor="middle">"steady"</text>
      <text x="100" text-anchor="end">"frantic"</text>
    </g>
  </g>
}

view KeptSquare(half_side: F64) {
  <rect
    class="kept-square"
    x={-half_side}
    y={-half_side}
    width={2.0 * half_side}
    height={2.0 * half_side}
  />
}

view Dot(one: Mussel, is_kept: Bool, edit pointed: Int?) {
  <g
    class="dot"
    class.pointed={@pointed == one.id}
    transform="translate({one.lure.shape} {y_of(one.lure.twitch)})"
    on.pointerenter={@pointed = one.id}
  >
    <circle r="1.7"/>
    if is_kept { <KeptSquare half_side={2.6}/> }
  </g>
}

// A badge that has had to step aside is tied to a pin at the lure's true place.
view Parent(bed: Bed, role: Role, badge: Patch, edit pointed: Int?) {
  one = if role == :mother { bed.mother } else { bed.father }
  (x, y) = (one.lure.shape, y_of(one.lure.twitch))
  aside = "{badge.x - x} {badge.y - y}"

  <g
    class="dot {role.name}"
    class.pointed={@pointed == one.id}
    transform="translate({x} {y})"
    on.pointerenter={@pointed = one.id}
  >
    if (badge.x, badge.y) != (x, y) {
      <path class="tie" d="M0 0L{aside}"/>
      <circle r="1.7"/>
    }
    <g class="parent-badge" transform="translate({aside})">
      <circle r="3.2"/>
      if bed.kept.has(one) { <KeptSquare half_side={3.7}/> }
      <text y="1.5">
        if role == :mother { "M" } else { "F" }
      </text>
    </g>
  </g>
}
