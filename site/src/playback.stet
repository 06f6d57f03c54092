// Running a year. The year is decided and saved at once, and then shown, so skipping it or
// reloading the page can't change how it turns out.
import ./game
import ./rules/chronicle
import ./rules/milestones
import ./rules/reel { Reel }
import ./rules/river { River }
import ./year_in_view

const fast_speed = 3.0

// The river as it stood when the year that's being shown began.
var before: River? = none

pub var reel = Reel([])
pub var is_paused = false
pub var is_fast = false
pub var is_ending_shown = false

pub live is_playing = @before is not none
pub live shown = @before else game.river

pub fn run_year() {
  if @is_playing or game.river.is_over() { return }
  start = copy game.river
  if not game.close_year() { return }
  @reel = Reel(
    chronicle.events(game.river, start.year),
    flood: chronicle.flood_of(game.river, start.year),
  )
  @before = start
  @is_paused = false
  @is_ending_shown = false
  year_in_view.scroll_to_year()
}

pub fn finish() {
  @before = none
  year_in_view.scroll_to_news()
  Window.focus("run")
  show_ending(game.river.is_over() or milestones.winning_year(game.river) == game.river.year)
}

pub fn show_ending(is_shown: Bool) { @is_ending_shown = is_shown }

pub fn toggle_pause() { @is_paused = not @is_paused }

pub fn toggle_speed() { @is_fast = not @is_fast }

task play {
  run while @is_playing and not @is_paused

  var last_frame = await Window.next_frame()
  while not @reel.is_finished() {
    now = await Window.next_frame()

    // A hidden tab gets no frames, so a long gap counts as a short one.
    seconds = min(now - last_frame, 100.0) / 1000.0
    @reel.advance(if @is_fast { seconds * fast_speed } else { seconds })
    last_frame = now
  }

  finish()
}
