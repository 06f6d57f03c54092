// A field guide to each kind of fish, and what each one would make of the chosen mother's lure.
import ../art/creatures { FishIcon }
import ../art/lure_art { LureIcon }
import ../game
import ../rules/calendar
import ../rules/fish { Fish, Kind }
import ../rules/ledger
import ../rules/lure { Lure }
import ../rules/river { River }
import ../rules/travels { Waters }
import ../rules/valley { Reach }
import ../rules/wariness { Verdict }

pub view FishPanel(reach: Reach) {
  live mother = game.river.beds.get(reach)?.mother
  var kind = keenest(game.river.beds.get(reach)?.mother.lure)

  <div class="kinds" role="group" aria-label="Kind of fish">
    for choice in Kind.all {
      <button class="plain" aria-pressed={@kind == choice} on.click={@kind = choice}>
        <FishIcon kind={choice}/>{choice.title}
      </button>
    }
  </div>
  <div class="habits">
    <div class="tank"><LureIcon lure={@kind.favorite()}/></div>
    <p>{habits(@kind, game.river.waters())}</p>
  </div>
  if weather_note(@kind, game.river) is some(note) { <p class="weather-note">{note}</p> }
  if @mother is some(mother) {
    <p class="hint">
      "A fish bites {mother.name()}’s lure if its appeal is more than the fish’s wariness. "
      "Memories fade in three years, and count for a quarter if the markings differ."
    </p>
  }
  <ul class="individuals">
    for one in @kind.fish() { <Individual fish={one} lure={@mother?.lure}/> }
  </ul>
}

// The guide opens at the kind that likes this lure best.
fn keenest(lure: Lure?) -> Kind {
  shown = lure else return :bass
  fish.admirers(shown).max_by(kind => kind.appeal(shown)) else :bass
}

fn habits(kind: Kind, waters: Waters) -> Text {
  route = travels.route(kind)
  (leaves, returns) = travels.away(kind, waters)
  hosting = if kind.ride_days is some(days) {
    "Larvae ride it for {days} days."
  } else {
    "Larvae die on its gills."
  }

  "Likes a {kind.favorite().likeness()}. Leaves {route[0].title} in {calendar.month_name(leaves)} for "
    + "{route[route.size - 1].title}, and is home in {calendar.month_name(returns)}. {hosting}"
}

fn weather_note(kind: Kind, river: River) -> Text? {
  weather = river.weather()
  match weather {
    :warm => "This year is warm, so it sets out {weather.days_moved()} days early."
    :cold => "This year is cold, so it sets out {weather.days_moved()} days late."
    :drought => "In this year’s drought, it gets as far as {travels.highest_reach(kind, river.waters().open).title}."
    :fair | :flood(_) => none
  }
}

table verdict_text(verdict: Verdict) -> Str {
  :bites       => "would bite"
  :too_wary    => "too wary"
  :not_tempted => "not tempted"
}

view Individual(fish: Fish, lure: Lure?) {
  year = game.river.year
  memories = ledger.memories(game.river.ledger.bites, fish)
  recent = memories.filter(memory => memory.is_fresh(year))

  <li class="kind-{fish.kind.name}" data-fish={fish.name}>
    <div class="who">
      <b>{fish.title}</b>
      if lure is some(it) {
        verdict = wariness.decide(fish.kind, memories, it, year)
        <span class="verdict {verdict.name}">{verdict_text(verdict)}</span>
      }
    </div>
    <div>
      if lure is some(it) {
        <Gauge class="appeal" label="appeal" amount={fish.kind.appeal(it)}/>
        <Gauge class="wariness" label="wariness" amount={wariness.wariness(memories, it, year)}/>
      }
    </div>
    <div class="memories">
      for i, memory in recent key i {
        tip = "Fooled by a {memory.lure.description()} in year {memory.year}"
        <span class="memory" role="img" tabindex="0" aria-label={tip} data-tip={tip}>
          <LureIcon lure={memory.lure}/>
        </span>
      }
      if recent.is_empty() { <span class="hint">"not fooled lately"</span> }
    </div>
  </li>
}

view Gauge(label: Str, amount: Int, ...p) {
  <p class="gauge" ...>
    <span>{label}</span>
    <span class="track"><span style.width="{min(amount, 100)}%"></span></span>
    <b>"{amount}"</b>
  </p>
}
