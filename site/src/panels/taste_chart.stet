// Shape against twitch: what each kind of fish likes, where a bed's lures fall, and where its
// young will.
import ../rules/bed { Bed }
import ../rules/fish { Kind }
import ../rules/lure
import ../rules/mussel { Mussel }

// Twitch runs up the chart, and SVG's y runs down.
fn y_of(twitch: Int) -> Int { 100 - twitch }

// `pointed` is the id of the mussel that was last under the pointer, here or in the list, or whose
// card last had the focus. It stays lit, so that the keeper can find its card.
pub view TasteChart(bed: Bed, shows_young: Bool, edit pointed: Int?) {
  (left, right) = lure.inherited_range(bed.mother.lure.shape, bed.father.lure.shape)
  (bottom, top) = lure.inherited_range(bed.mother.lure.twitch, bed.father.lure.twitch)
  label = if shows_young {
    "The young will have a shape from {left} to {right}, and a twitch from {bottom} to {top}"
  } else {
    "Each kind of fish’s taste, and this bed’s lures"
  }

  <svg class="chart" viewBox="-7 -1 108 108" role="img" aria-label={label}>
    <Axes/>
    <svg width="100" height="100" viewBox="0 0 100 100">
      for kind in Kind.all {
        <g class="taste kind-{kind.name}" class.dead-end={not kind.is_host()}>
          <circle cx={kind.shape} cy={y_of(kind.twitch)} r={kind.leeway}/>
          <text x={kind.shape} y={y_of(kind.twitch) + label_shift(kind)}>{kind.title}</text>
        </g>
      }
    </svg>
    if shows_young {
      <rect
        class="young"
        x={left}
        y={y_of(top)}
        width={right - left}
        height={top - bottom}
        rx="1.5"
      />
    }
    for one in bed.mussels.sorted_by(one => bed.role_of(one) is not none) {
      <Dot one={one} role={bed.role_of(one)} pointed={edit @pointed}/>
    }
  </svg>
}

// Each name sits on the side of its circle that the fewest lures will cross.
table label_shift(kind: Kind) -> Int {
  :darter            => -9
  :trout or :sunfish => -6
  :bass              => 13
  :walleye or :carp  => 10
}

view Axes() {
  <rect class="field" width="100" height="100" rx="1.5"/>
  <g class="axis">
    <text y="105.5">"worm"</text>
    <text x="50" y="105.5" text-anchor="middle">"minnow"</text>
    <text x="100" y="105.5" text-anchor="end">"crayfish"</text>
    <g transform="translate(-2.5 100) rotate(-90)">
      <text>"drifting"</text>
      <text x="50" text-anchor="middle">"steady"</text>
      <text x="100" text-anchor="end">"frantic"</text>
    </g>
  </g>
}

view Dot(one: Mussel, role: bed.Role?, edit pointed: Int?) {
  <g
    class="dot {role?.name else "other"}"
    class.pointed={@pointed == one.id}
    transform="translate({one.lure.shape} {y_of(one.lure.twitch)})"
    on.pointerenter={@pointed = one.id}
  >
    <circle r={if role is none { 1.7 } else { 3.2 }}/>
    if role is some(it) {
      <text y="1.5">
        if it == :mother { "M" } else { "F" }
      </text>
    }
  </g>
}
