// Where the keeper chooses a bed's parents, and which mussels to keep.
import ../art/lure_art { LureIcon }
import ../art/riverbed { Riverbed }
import ../game
import ../rules/bed { Bed, Role }
import ../rules/fish
import ../rules/lure { Lure }
import ../rules/mussel { Mussel }
import ../rules/prospects
import ../rules/valley { Reach }
import ./taste_chart { TasteChart }

// `children` have the panel's whole width. Keeping a mussel changes the count of young there, and
// if that took another line, the cards would move from under the pointer.
pub view BedPanel(reach: Reach, bed: Bed, children: view()) {
  var pointed: Int? = none
  live can_breed = not prospects.is_too_late(game.river.year)
  live is_retired = game.river.is_over()

  <div class="pairing">
    <div class="parents">
      <svg class="portrait" viewBox="-75 -42 150 132" aria-hidden="true">
        <Riverbed lure={bed.mother.lure} is_waving={bed.month is not none}/>
      </svg>
      <p class="mother">
        <b>"Mother: {bed.mother.name()}"</b> <span>{bed.mother.lure.description()}</span>
      </p>
      <p class="father">
        <b>"Father: {bed.father.name()}"</b> <span>{bed.father.lure.description()}</span>
      </p>
    </div>
    <TasteChart bed={bed} shows_young={@can_breed} pointed={edit @pointed}/>
  </div>
  children()
  <p class="hint">
    "Fish see only the mother’s lure. "
    if @can_breed { "The young will fall in the dashed box. " }
    "A card’s numbers are its shape and twitch, out of 100."
  </p>
  <ul class="mussels" aria-label="Mussels">
    for one in bed.mussels {
      // A card that has no buttons takes the focus itself, to light its dot.
      <li
        tabindex={if @is_retired { some(0) } else { none }}
        class="{bed.role_of(one)?.name else "other"}"
        class.pointed={@pointed == one.id}
        on.pointerenter={@pointed = one.id}
        on.focusin={@pointed = one.id}
      >
        <MusselCard
          one={one}
          role={bed.role_of(one)}
          is_kept={bed.kept.has(one)}
          can_choose={not @is_retired}
          on.choose={game.give(:choose(reach, value, one.id))}
          on.keep={game.give(if value { :keep(reach, one.id) } else { :let_go(reach, one.id) })}
        />
      </li>
    }
  </ul>
}

view MusselCard(
  one: Mussel,
  role: Role?,
  is_kept: Bool,
  can_choose: Bool,
  on.choose: Role,
  on.keep: Bool,
) {
  <div class="tank">
    <p class="caption">
      <b class="name">{one.name()}</b>
      <span class="traits">"{one.lure.shape}·{one.lure.twitch}"</span>
    </p>
    <LureIcon lure={one.lure}/>
    if is_kept { <span class="kept-tag">"Kept"</span> }
  </div>
  <Admirers lure={one.lure}/>
  if not can_choose { return }
  <div class="roles">
    for choice in Role.all {
      <button
        class="plain as-{choice.name}"
        aria-label="{one.name()} as {choice.name}"
        aria-pressed={role == choice}
        on.click={on.choose(choice)}
      >
        {choice.name}
      </button>
    }
    <button
      class="plain keep"
      aria-label="Keep {one.name()}"
      aria-pressed={is_kept}
      on.click={on.keep(not is_kept)}
    >
      "Keep"
    </button>
  </div>
}

view Admirers(lure: Lure) {
  kinds = fish.admirers(lure)

  <p class="admirers">
    for kind in kinds {
      <span class="kind-{kind.name}" class.dead-end={not kind.is_host()}>{kind.name}</span>
    }
    if kinds.is_empty() { "tempts no fish" }
  </p>
}
