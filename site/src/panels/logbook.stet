// Every bite, refusal and flood so far, to sort and search.
import fields
import extra/data_table { DataTable }
import widgets/dialog
import ../rules/calendar
import ../rules/chronicle { Event, Flood }
import ../rules/river { River }

// `when` counts days from the keeper's first, so that the dates sort in order. `taken` is all that
// a flood's cell says, for the search, and `opening` and `names` are the pieces that it's drawn
// from.
data Entry {
  when: Int,
  date: Text,
  fish: Text = "",
  mother: Text = "",
  from: Text,
  outcome: Text,
  to: Text = "",
  taken: Text = "",
  opening: Text = "",
  names: List<Text> = [],
}

Entry is fields.Fields

fn entries(river: River) -> List<Entry> {
  var found = List<Entry>()
  for year in 1..river.year {
    found += chronicle.events(river, year).filter_map(entry)
    if chronicle.flood_of(river, year) is some(flood) { found += flood_entries(flood, year) }
  }

  found
}

// There's one for each reach that lost something, or else one for the whole stretch.
fn flood_entries(flood: Flood, year: Int) -> List<Entry> {
  harmless = Entry {
    when: year * calendar.days_in_year + calendar.flood_day,
    date: "Year {year}, {calendar.date_text(calendar.flood_day)}",
    from: "The {flood.stretch.title}",
    outcome: "Flood",
    taken: "Nothing",
    opening: "Nothing",
  }

  if flood.losses.is_empty() { return [harmless] }
  flood.losses.map(loss => Entry {
    ..harmless,
    from: loss.reach.title,
    taken: loss.details(),
    opening: loss.opening(),
    names: loss.names(),
  })
}

// A ride has one entry, for the day that it began.
fn entry(event: Event) -> Entry? {
  (outcome, to) = match event.outcome {
    :boarded => ("Ride", event.encounter.drop()?.reach.title else "")
    :wasted => ("Brood lost", "")
    :refused => ("Too wary", "")
    :dropped(_) => return none
  }

  encounter = event.encounter
  Entry {
    when: encounter.year * calendar.days_in_year + event.day,
    date: "Year {encounter.year}, {calendar.date_text(event.day)}",
    fish: encounter.fish.full_title(),
    mother: encounter.mother.name(),
    from: encounter.reach().title,
    outcome,
    to,
  }
}

pub view Logbook(river: River, on.close) {
  live columns = [
    data_table.column("when", "Date", searchable: false, also_shows: ["date"]),
    data_table.column("fish", "Fish"),
    data_table.column("mother", "Mother"),
    data_table.column("from", "At", filter: true),
    data_table.column("outcome", "Outcome", filter: true),
    data_table.column("to", "Dropped at", filter: true),
  ]
    + [data_table.column("taken", "Flood took", sortable: false)].filter(
      _ => river.climate == :wild
    )
  live rows = entries(river)
  live table = data_table.table(
    @rows,
    row => "{row.when} {row.fish} {row.from}",
    @columns,
    default_sort: "-when",
  )

  <dialog.Dialog
    class="logbook"
    class.with-floods={river.climate == :wild}
    aria-label="Logbook"
    on.close={on.close()}
  >
    <header>
      <h2>"Logbook"</h2>
      <button on.click={on.close()}>"Close"</button>
    </header>
    <DataTable table={@table} label="Encounters" empty="No fish has come up to a lure yet.">
      view cell(row, field) {
        if field == "when" {
          "{row.date}"
        } else if field == "taken" and row.taken != "" {
          <Taken opening={row.opening} names={row.names}/>
        } else {
          "{@table.cell_text(row, field)}"
        }
      }
    </DataTable>
  </dialog.Dialog>
}

// A name such as "Opal II" is never split across two lines.
view Taken(opening: Str, names: List<Text>) {
  <span class="taken">
    {opening}
    for at, name in names key at {
      if at == 0 { "{chronicle.names_label}" } else { ", " }
      <span class="name">{name}</span>
    }
  </span>
}
