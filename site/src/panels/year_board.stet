// While a year runs: the date, the controls, and a bar for each ride.
import icons { Icon }
import ../art/creatures { FishIcon }
import ../playback
import ../rules/calendar
import ../rules/ledger { Encounter }

// The board runs from the start of March to the end of November.
const first_day = 60
const month_count = 9

fn percent(day: F64) -> F64 {
  ((day - F64(first_day)) * 100.0 / F64(month_count * calendar.days_in_month)).clamp(0.0, 100.0)
}

pub view YearBoard() {
  live rides = playback.reel.told.filter(event => event.outcome == :boarded)

  <section class="board sheet" aria-label="The year so far">
    <header id="year-controls">
      <h2 class="date">{calendar.date_text(playback.reel.today())}</h2>
      <button class="small" on.click={playback.toggle_pause()}>
        if playback.is_paused {
          <Icon name={icons.play}/>"Resume"
        } else {
          <Icon name={icons.pause}/>"Pause"
        }
      </button>
      <button class="small" aria-pressed={playback.is_fast} on.click={playback.toggle_speed()}>
        <Icon name={icons.fast_forward}/>"Faster"
      </button>
      <button class="small" autofocus on.click={playback.finish()}>
        <Icon name={icons.skip_forward}/>"Skip"
      </button>
    </header>
    <div class="chart">
      <div class="months" aria-hidden="true">
        for month in 0..month_count {
          <span>
            {calendar.month_name(first_day + month * calendar.days_in_month).first_bytes(3)}
          </span>
        }
      </div>
      <div class="now" style.left="{percent(playback.reel.time)}%"></div>
      <ul>
        for i, ride in @rides key i { <RideBar ride={ride.encounter}/> }
      </ul>
      if @rides.is_empty() { <p class="hint">"No passengers yet."</p> }
    </div>
  </section>
}

view RideBar(ride: Encounter) {
  drop = ride.drop() else return
  has_arrived = playback.reel.today() >= drop.day
  end = percent(min(playback.reel.time, F64(drop.day)))
  start = percent(F64(ride.day))

  <li class="ride kind-{ride.fish.kind.name}" class.late={start > 55.0}>
    <span class="bar" style.left="{start}%" style.width="{end - start}%">
      <FishIcon kind={ride.fish.kind}/>
    </span>
    <span class="caption" style.--start="{start}cqw" style.--end="{end}cqw">
      <b>{ride.fish.title}</b>
      " {ride.reach().short_title} → {if has_arrived { drop.reach.short_title } else { "…" }}"
    </span>
  </li>
}
