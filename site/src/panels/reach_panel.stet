// What the keeper sees on visiting a reach, whether or not it has a bed.
import ../art/creatures { FishIcon }
import ../art/lure_art { LureIcon }
import ../game
import ../rules/fish { Kind }
import ../rules/ledger
import ../rules/prospects
import ../rules/river
import ../rules/travels
import ../rules/valley { Barrier, Reach }
import ./bed_panel { BedPanel }
import ./shelter { Shelter }

pub view ReachPanel(reach: Reach) {
  if game.river.climate == :wild { <Shelter reach={reach}/> }
  if game.river.beds.get(reach) is some(bed) {
    <BedPanel key={reach} reach={reach} bed={bed}><Growing reach={reach}/></BedPanel>
    if game.river.year <= ledger.years_to_grow { <Primer/> }
  } else {
    <Growing reach={reach}/>
    <Vacancy reach={reach}/>
  }
}

// This is shown until the first young come and need the room.
view Primer() {
  <section class="primer">
    <h3>"A keeper’s first lesson"</h3>
    <p>
      "Each circle on the chart is one kind of fish’s taste, and each dot is a mussel’s lure. So far, the bass is the only host that any of yours can fool."
    </p>
    <p>
      "But the stars are where only darters, walleye and trout go. Pair the mussels nearest one of those circles, let the bass carry their larvae, and pair the best of the young."
    </p>
  </section>
}

view Growing(reach: Reach) {
  young = prospects.growing(game.river, reach).size * river.young_a_ride
  with_room = prospects.young_next_year(game.river, reach)
  at_risk = prospects.young_at_risk(game.river, reach)
  late = prospects.late_rides(game.river, reach)

  if young > 0 {
    <div class="growing">
      if with_room == 0 {
        "No room for any of next year’s {young} young"
      } else {
        "{with_room} young next year"
        if young > with_room { ", and no room for {young - with_room} more" }
      }
    </div>
  }
  if at_risk > 0 { <div class="at-risk">"{at_risk} young at risk"</div> }
  if late > 0 {
    <div class="too-late">"{late.with_noun("ride", "rides")} came too late to grow"</div>
  }
}

view Vacancy(reach: Reach) {
  // A fish brings none to its winter home, since every ride is over before it gets back.
  ferries = Kind.all.filter(kind => kind.is_host() and travels.route(kind)[1..].has(reach))

  <p>
    if valley.headwaters.has(reach) {
      "This is one of the three headwaters that you’re trying to settle. "
    }
    "No grown mussels live here, and only these fish can bring them."
  </p>
  <ul class="hosts">
    for kind in ferries {
      <Host kind={kind} reach={reach}/>
    }
  </ul>
}

view Host(kind: Kind, reach: Reach) {
  on_the_way = travels.in_the_way(kind, reach, [])
  shut = on_the_way.filter(barrier => game.river.flow_at(barrier) == :shut)
  unpumped = on_the_way.filter(barrier => game.river.needs_pump(barrier))

  <li>
    <div class="tank"><LureIcon lure={kind.favorite()}/></div>
    <div>
      <h3><FishIcon kind={kind}/>{kind.title}</h3>
      <p>
        "Likes a {kind.favorite().likeness()}. "
        if shut.is_empty() and unpumped.is_empty() { "The way is open." }
        if not shut.is_empty() { "Needs a passage {at_each(shut)}. " }
        if not unpumped.is_empty() { "In this drought, it needs a pump {at_each(unpumped)}." }
      </p>
    </div>
  </li>
}

fn at_each(barriers: [Barrier]) -> Text {
  barriers.map(barrier => "at {barrier.title}").join(" and ")
}
