// The ferry timetable: which fish pass a reach in each month, and where they'd take its larvae.
import fields
import icons { Icon }
import extra/data_table
import ../art/creatures { FishIcon }
import ../game
import ../rules/advice
import ../rules/calendar { Month }
import ../rules/fish { Kind }
import ../rules/outlook { Outlook }
import ../rules/season
import ../rules/valley { Reach }

data Line { kind: Kind }
Line is fields.Fields

pub view Timetable(reach: Reach) {
  live bed = game.river.beds.get(reach)

  // The bed that the keeper can plan for, of which there are none after retirement.
  live tended = if game.river.is_over() { none } else { @bed }
  live columns = [data_table.column("kind", "Fish", sortable: false)]
    + Month.all.map(month => data_table.column(month.name, month.title(), has_data: false))
  live lines = Kind.all.map(kind => Line { kind })
  live table = data_table.table(@lines, line => line.kind.name, @columns)

  fn schedule(month: Month?) { game.give(:schedule(reach, month)) }

  <section class="timetable sheet">
    <header>
      <h2>"Ferries from {reach.title}"</h2>
      <p class="hint">
        if game.river.is_over() {
          "The fish keep to this timetable, though you’ve put out your last lure."
        } else if advice.cut_off_until(game.river, reach) is some(until) {
          "No fish can get here {until}."
        } else if @bed is not none {
          "Pick a month for her {season.broods_a_year} broods. A ticket says how many would bite and where they go (? if it varies)."
        } else {
          "These fish pass by, but there’s no bed here to lure them."
        }
      </p>
    </header>
    <p class="more-months">
      "Scroll sideways for more months"<Icon name={icons.arrow_right}/>
    </p>
    <data_table.Table table={@table} label="Ferry timetable" cards={false} class="pin-first months">
      view header(_, column) {
        <th scope="col">
          match (@tended, Month.from_name(column.field)) {
            (some(bed), month) => <button
              class="plain choice"
              aria-pressed={bed.month == month}
              on.click={schedule(month)}
            >
              {month?.title() else "Rest this year"}
            </button>
            (none, _) => "{column.label}"
          }
        </th>
      }
      view cell(line, field) {
        if Month.from_name(field) is some(month) {
          <div
            class="slot"
            role="presentation"
            class.chosen={@bed?.month == month}
            data-slot="{line.kind.name} {month.name}"
            on.click={if @tended is not none { schedule(month) }}
          >
            <Sailing
              from={reach}
              expected={outlook.of(game.river, reach, @tended?.mother.lure, line.kind, month)}
            />
          </div>
        } else {
          <KindLabel kind={line.kind}/>
        }
      }
    </data_table.Table>
  </section>
}

view KindLabel(kind: Kind) {
  <div class="kind">
    <FishIcon kind={kind}/>
    <b>{kind.title}</b>
    <small>
      if kind.ride_days is some(days) { "{days} days" } else { "no host" }
    </small>
  </div>
}

view Sailing(from: Reach, expected: Outlook) {
  if expected.visitors == 0 { return }
  if expected.takers > 0 {
    <span
      class="sailing taken kind-{expected.kind.name}"
      class.wasted={not expected.kind.is_host()}
    >
      <b>"{expected.takers}{if expected.sure_takers < expected.takers { "?" } else { "" }}"</b>
      if expected.kind.is_host() { "{journey(from, expected)}" } else { "bite, no ride" }
    </span>
  } else if expected.is_tempted {
    <span class="sailing wary kind-{expected.kind.name}">"too wary"</span>
  } else {
    <span class="sailing">
      if expected.kind.is_host() { "{journey(from, expected)}" } else { "nearby" }
    </span>
  }
}

// Such as "↑ Willow", with a question mark if that depends on the fish and the day.
fn journey(from: Reach, expected: Outlook) -> Text {
  stop = expected.usual_drop else return ""
  doubt = if expected.drops.size > 1 { "?" } else { "" }
  if stop == from { return "stays here{doubt}" }
  "{if stop.height() > from.height() { "↑" } else { "↓" }} {stop.short_title}{doubt}"
}
