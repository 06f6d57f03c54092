// The line under the top bar: what to do next, and how last year went.
import icons { Icon }
import ../game
import ../playback
import ../rules/advice
import ../rules/chronicle

pub view Notice() {
  live tip = advice.advise(playback.shown)

  <div class="notice">
    if game.is_save_unreadable {
      <p class="warning" role="alert">"Your saved river couldn’t be read, so this is a new one."</p>
    }
    <p class="advice" role="status">
      if not playback.is_playing {
        "{@tip.text}"
      } else if playback.reel.flood is some(flood) {
        "A flood sweeps the {flood.stretch.title}, and takes {chronicle.toll(flood.losses)}."
      } else {
        "Year {playback.shown.year} is under way."
      }
    </p>
    if not playback.is_playing and @tip.reach is some(reach) and reach != game.reach {
      <button class="link" on.click={game.visit(reach)}>
        "Go to {reach.title}"<Icon name={icons.arrow_right}/>
      </button>
    }
    if advice.deadline(playback.shown) is some(warning) {
      <p class="deadline" role="status">{warning}</p>
    }
    if playback.shown.year > 1 and not playback.is_playing {
      <p class="tally">"Last year: {chronicle.tally(game.river, game.river.year - 1)}"</p>
    }
  </div>
}
