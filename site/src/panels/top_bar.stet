import icons { Icon }
import ../game
import ../playback
import ../rules/calendar
import ../rules/valley { Reach }
import ./help { Help }
import ./logbook { Logbook }
import ./new_river { NewRiver }

pub view TopBar() {
  live river = playback.shown

  <header class="top">
    <h1>"Mussels Need a Ferry"</h1>
    <ul class="goals" aria-label="Headwaters to settle">
      for goal in valley.headwaters { <Goal reach={goal} is_settled={@river.beds.has(goal)}/> }
    </ul>
    <Tools/>
    <p class="year">
      if @river.is_over() { "Retired" } else { "Year {@river.year} of {calendar.last_year}" }
    </p>
    <p class="grants">
      <Icon name={icons.coins}/>{@river.grants.in_hand().with_noun("grant", "grants")}
    </p>
    if @river.is_won() and not @river.is_over() {
      <button class="win" disabled={playback.is_playing} on.click={playback.show_ending(true)}>
        "See your win"
      </button>
    }
    if @river.is_over() {
      <button class="run" id="run" on.click={playback.show_ending(true)}>"How it ended"</button>
    } else {
      <button class="run" id="run" disabled={playback.is_playing} on.click={playback.run_year()}>
        <Icon name={icons.play}/>"Run year {@river.year}"
      </button>
    }
  </header>
}

view Goal(reach: Reach, is_settled: Bool) {
  <li class.settled={is_settled}>
    <button
      class="plain"
      aria-label="Goal: {reach.title}{if is_settled { ", settled" } else { "" }}"
      on.click={game.visit(reach)}
    >
      <Icon name={icons.star}/><span>{reach.title}</span>
    </button>
  </li>
}

view Tools() {
  var shows_help = false
  var shows_logbook = false
  var shows_new_river = false

  <div class="tools">
    <Tool label="How to play" on.click={@shows_help = true}><Icon name={icons.circle_help}/></Tool>
    <Tool label="Logbook" on.click={@shows_logbook = true}><Icon name={icons.book_open}/></Tool>
    <Tool
      label="Take back last year"
      disabled={playback.is_playing or game.river.year == 1}
      on.click={game.reopen_year()}
    >
      <Icon name={icons.undo_2}/>
    </Tool>
    <Tool label="New river" disabled={playback.is_playing} on.click={@shows_new_river = true}>
      <Icon name={icons.refresh_cw}/>
    </Tool>
  </div>
  if @shows_help { <Help on.close={@shows_help = false}/> }
  if @shows_logbook {
    <Logbook river={playback.shown} on.close={@shows_logbook = false}/>
  }
  if @shows_new_river { <NewRiver on.close={@shows_new_river = false}/> }
}

view Tool(label: Str, children: view(), ...button) {
  <button class="ghost icon" aria-label={label} data-tip={label} ...>children()</button>
}
