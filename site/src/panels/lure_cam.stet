// While a year runs: a close look at the latest fish to come up to a lure, and the events so far.
import icons { Icon }
import ../art/creatures { FishIcon, FishShape }
import ../art/point
import ../art/riverbed { Riverbed }
import ../playback
import ../rules/calendar
import ../rules/chronicle { Event, Flood }

pub view LureCam() {
  live told = playback.reel.told
  live latest = @told.find_last_where(event => event.outcome is not :dropped(_))

  if playback.reel.flood is some(flood) {
    <FloodNews flood={flood}/>
  } else if @latest is some(at) {
    <Scene key={at} event={@told[at]}/>
  } else if playback.shown.beds.values()
        .filter(bed => bed.month is not none)
        .min_by(bed => bed.month?.first_day else 0)
      is some(bed) {
    <svg class="scene" viewBox="-200 -100 400 200" aria-hidden="true">
      <Riverbed lure={bed.mother.lure}/>
    </svg>
    <p class="hint">"{bed.mother.name()} is waiting for a fish…"</p>
  } else {
    <p class="hint">"Every bed is resting this year."</p>
  }
  <Events events={@told.reversed()}/>
}

view FloodNews(flood: Flood) {
  <section class="flood">
    <h2><Icon name={icons.waves}/>"Flood in the {flood.stretch.title}"</h2>
    for loss in flood.losses { <p><b>{loss.reach.title}</b> " loses {loss.details()}"</p> }
    if flood.losses.is_empty() { <p>"It takes nothing."</p> }
  </section>
}

table cry(outcome: chronicle.Outcome) -> Str {
  :refused => "Not again!"
  :wasted  => "Wrong fish!"
  else     => "All aboard!"
}

view Scene(event: Event) {
  kind = event.encounter.fish.kind

  <svg
    class="scene"
    class.refused={event.outcome == :refused}
    class.wasted={event.outcome == :wasted}
    viewBox="-200 -100 400 200"
    aria-hidden="true"
  >
    <Riverbed lure={event.encounter.mother.lure}/>
    <g class="diner">
      <g transform="scale({if kind is :darter | :sunfish { 1.15 } else { 1.55 }}) translate(-48 0)">
        <FishShape kind={kind}/>
      </g>
    </g>
    if event.outcome != :refused {
      <g class="larvae">
        for i in 0..40 {
          spot = point.polar(F64(i).sqrt() * 9.0, F64(i) * 137.5)
          <circle cx={spot.x - 40.0} cy={spot.y * 0.8} r={1.2 + F64(i % 3) * 0.6}/>
        }
      </g>
    }
    <text class="cry" x="108" y="-52">{cry(event.outcome)}</text>
  </svg>
}

pub view Events(events: List<Event>) {
  <ol class="events">
    for event in events key (event.day, event.encounter.fish, event.encounter.mother.id) {
      <li
        class.lost={event.outcome is :wasted | :refused}
        class.arrival={event.outcome is :dropped(_)}
      >
        <FishIcon kind={event.encounter.fish.kind}/>
        <p><small>{calendar.date_text(event.day)}</small> <span>{event.sentence()}</span></p>
      </li>
    }
  </ol>
}
