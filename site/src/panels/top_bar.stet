import icons { Icon }
import ../game
import ../playback
import ../rules/calendar
import ../rules/valley
import ./logbook { Logbook }

pub view TopBar() {
  var shows_logbook = false

  <header class="top">
    <h1>"Mussels Need a Ferry"</h1>
    <ul class="goals" aria-label="Headwaters to settle">
      for goal in valley.headwaters {
        is_settled = playback.shown.beds.has(goal)
        <li class.settled={is_settled}>
          <button
            class="plain"
            aria-label="Goal: {goal.title}{if is_settled { ", settled" } else { "" }}"
            on.click={game.visit(goal)}
          >
            <Icon name={icons.star}/>{goal.title}
          </button>
        </li>
      }
    </ul>
    <p class="year">"Year {playback.shown.year} of {calendar.last_year}"</p>
    <p class="grants">
      <Icon name={icons.coins}/>{playback.shown.passages.grants().with_noun("grant", "grants")}
    </p>
    <div class="tools">
      <button
        class="ghost icon"
        aria-label="Logbook"
        data-tip="Logbook"
        on.click={@shows_logbook = true}
      >
        <Icon name={icons.book_open}/>
      </button>
    </div>
    <button class="run" id="run" disabled={playback.is_playing} on.click={playback.run_year()}>
      <Icon name={icons.play}/>"Run year {playback.shown.year}"
    </button>
  </header>
  if @shows_logbook {
    <Logbook river={playback.shown} on.close={@shows_logbook = false}/>
  }
}
