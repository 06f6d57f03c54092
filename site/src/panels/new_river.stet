// Where the keeper picks which kind of river to start.
import icons { Icon }
import widgets/dialog
import ../game
import ../rules/weather { Climate }

table promise(climate: Climate) -> Str {
  :gentle => "Every year is fair, and nothing sets you back."
  :wild   => "Droughts, floods, and warm and cold years, with a forecast to plan around."
}

pub view NewRiver(on.close) {
  fn pick(climate: Climate) {
    on.close()
    game.start_again(climate)
  }

  <dialog.Dialog class="new-river" aria-label="Which kind of river?" on.close={on.close()}>
    <h2>"Which kind of river?"</h2>
    <p class="hint">"It will take the place of this one."</p>
    <ul>
      for climate in Climate.all {
        <li>
          <button aria-describedby="about-{climate.name}" on.click={pick(climate)}>
            <Icon name={if climate == :wild { icons.cloud_rain } else { icons.sun }}/>
            {climate.title}
          </button>
          <p id="about-{climate.name}">{promise(climate)}</p>
        </li>
      }
    </ul>
    <footer><button on.click={on.close()}>"Cancel"</button></footer>
  </dialog.Dialog>
}

// This goes around the page's questions, so that new_river.css can place the one that follows the
// choice of river. Any other is left in the middle of the window.
pub view ClearOfChoice(children: view()) {
  <div class.starting-again={game.start_again.running}>children()</div>
}
