// Where the keeper puts boulders in a reach of a wild river.
import ../game
import ../rules/prospects
import ../rules/valley { Reach }

pub view Shelter(reach: Reach) {
  is_sheltered = game.river.boulders.has(reach)
  floods = prospects.floods_ahead(game.river, reach).map(year => "year {year}")

  if game.river.is_over() and not is_sheltered { return }

  <div class="shelter" class.threatened={not floods.is_empty()}>
    <p id="shelter" tabindex="-1">
      "In the {valley.stretch_of(reach).title}. "
      if is_sheltered {
        "Boulders shelter it from every flood."
      } else if floods.is_empty() {
        "No flood is forecast here."
      } else {
        <b>"A flood will hit in {floods.join(" and ")}."</b>
      }
    </p>
    if not is_sheltered {
      <button
        class="small"
        disabled={not game.river.can_shelter(reach)}
        on.click={put_boulders(reach)}
      >
        "Put boulders for 1 grant"
      </button>
    }
  </div>
}

// The button goes, so the focus moves to the words that say why.
fn put_boulders(reach: Reach) {
  game.give(:shelter(reach))
  Window.focus("shelter")
}
