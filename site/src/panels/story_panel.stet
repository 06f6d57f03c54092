// How a bed, or any mussel in it, came to be here.
import ../art/creatures { FishIcon }
import ../art/lure_art { LureIcon }
import ../game
import ../rules/bed { Bed }
import ../rules/calendar
import ../rules/ledger { Encounter }
import ../rules/valley { Reach }

pub view StoryPanel(reach: Reach) {
  if game.river.beds.get(reach) is some(bed) {
    <Subject bed={bed}/>
    if game.story.is_empty() {
      <p>"No ride was needed. The founders were in {reach.title} before you came."</p>
    }
  } else {
    <p>"No mussels have settled in {reach.title}, so there’s no story to tell yet."</p>
  }
  <ol class="legs">
    for i, leg in game.story key i { <Leg ride={leg}/> }
  </ol>
}

view Subject(bed: Bed) {
  // The mussel that was being traced may since have left the bed.
  traced = bed.mussels.first_where(one => one.id == game.traced)

  <label class="subject">
    "Trace"
    <select value={traced?.id else -1} on.change={game.trace(Size.of(value))}>
      <option value="-1">"the bed’s first settlers"</option>
      for one in bed.mussels { <option value="{one.id}">{one.name()}</option> }
    </select>
  </label>
}

view Leg(ride: Encounter) {
  drop = ride.drop() else return

  <li class="kind-{ride.fish.kind.name}">
    <div class="tank"><LureIcon lure={ride.mother.lure}/></div>
    <div>
      <h3><FishIcon kind={ride.fish.kind}/>"{ride.reach().title} → {drop.reach.title}"</h3>
      <p>
        "In year {ride.year}, {ride.fish.full_title()} bit {ride.mother.name()}’s lure on {calendar.date_text(ride.day)}. "
        "Her larvae by {ride.father.name()} rode for {drop.day - ride.day} days, and dropped off on {calendar.date_text(drop.day)}."
      </p>
    </div>
  </li>
}
