import widgets/dialog
import ../art/lure_art { LureIcon }
import ../rules/bed
import ../rules/calendar
import ../rules/ledger
import ../rules/lure { Lure, Markings }
import ../rules/river
import ../rules/season
import ../rules/valley { Reach, Stretch }
import ../rules/weather { Weather }

pub view Help(on.close) {
  <dialog.Dialog class="help" aria-label="How to play" on.close={on.close()}>
    <header>
      <h2>"How to play"</h2>
      <button on.click={on.close()}>"Close"</button>
    </header>
    <div class="lures">
      for step in 0..5 {
        <LureIcon
          lure={Lure {
            shape: step * 25,
            twitch: 90 - step * 18,
            markings: Markings.all[(step + 3) % 4],
          }}
        />
      }
    </div>
    <p>
      "Some river mussels wave a flap that looks like food. When a fish bites, it gets a mouthful of larvae, which ride on its gills. "
      "You have {calendar.last_year} years to get mussels to the three starred headwaters."
    </p>
    <ol>
      <li>
        <b>"Choose parents. "</b>
        "A fish is tempted if the mother’s lure is inside its circle on the chart. The young fall near the midpoint of both parents, so you can breed toward a new kind of fish."
      </li>
      <li>
        <b>"Pick a month. "</b>
        "The timetable shows who passes a bed, and where they’ll be when the ride ends. Each mother has {season.broods_a_year} broods a year, and a carp or a sunfish wastes one."
      </li>
      <li>
        <b>"Open passages. "</b>
        "Fish wait below a barrier until you spend grants on it."
      </li>
      <li>
        <b>"Run the year. "</b>
        "Each ride leaves {river.young_a_ride} young, which are grown {ledger.years_to_grow} years later. A bed holds {bed.capacity}, and then the oldest that are neither parents nor kept make way."
      </li>
    </ol>
    <p>
      <b>"Keep a mussel that you still need. "</b>
      "Press Keep on its card, and it never makes way for young. Press again to let it go. It’s free, and lasts from year to year. "
      "Its card says Kept, and its dot on the chart has a square around it. "
      "Each one leaves less room for young, and a flood takes a kept mussel like any other."
    </p>
    <p>
      <b>"Fish remember. "</b>
      "One that has been fooled avoids lures like that one for a while. Change the markings, and rest the beds that you don’t need."
    </p>
    <h3>"Weather on a wild river"</h3>
    <p>
      "A new river can be gentle, where every year is fair, or wild. A wild one has a forecast for this year and the next two, and it’s never wrong. "
      "After two fair years, every seven have two fair, one warm, one cold, one drought and two floods."
    </p>
    <ul>
      <li>
        <b>"Warm or cold. "</b>
        "Fish set out {Weather.warm.days_moved()} days early if it’s warm, and {Weather.cold.days_moved()} late if it’s cold. They come home as usual."
      </li>
      <li>
        <b>"Drought. "</b>
        "Every passage counts as shut. Pick an open one on the map to pump it for 1 grant, and it works until the year ends."
      </li>
      <li>
        <b>"Flood. "</b>
        "At the year’s end it hits one stretch, whose pools are ringed on the map. It takes the young of this year’s and last year’s rides, and every grown mussel but the two parents."
      </li>
      <li>
        <b>"Boulders. "</b>
        "Pick any reach, and put boulders there for 1 grant. They shelter it from every flood from then on."
      </li>
    </ul>
    <ul class="stretches">
      for stretch in Stretch.all {
        reaches = Reach.all.filter(reach => valley.stretch_of(reach) == stretch)
        <li><b>"The {stretch.title}: "</b> {reaches.map(reach => reach.title).join(", ")}</li>
      }
    </ul>
  </dialog.Dialog>
}
