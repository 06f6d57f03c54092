// The end of a game: all three headwaters settled, or the keeper's years run out.
import icons { Icon }
import widgets/dialog
import ../art/creatures { FishIcon }
import ../art/riverbed { Riverbed }
import ../rules/ancestry
import ../rules/calendar
import ../rules/milestones
import ../rules/river { River }
import ../rules/valley { Reach }
import ../rules/weather { Climate }
import ./new_river { NewRiver }

table rank(climate: Climate, year: Int) -> Str {
  :gentle | 0..=11  => "Pearl of the Valley"
  :gentle | 12..=15 => "Master of Ferries"
  :gentle | 16..=21 => "Seasoned Keeper"
  :wild   | 0..=13  => "Pearl of the Valley"
  :wild   | 14..=17 => "Master of Ferries"
  :wild   | 18..=23 => "Seasoned Keeper"
  _       | _       => "Patient Keeper"
}

pub view Ending(river: River, on.close) {
  var shows_new_river = false
  rides = river.ledger.bites.count(bite => bite.fish.kind.is_host())

  <dialog.Dialog class="ending" aria-label="The river’s story" on.close={on.close()}>
    if milestones.winning_year(river) is some(year) {
      when = if year > calendar.last_year { "as you retired" } else { "by year {year}" }
      <h2>"Every headwater has mussels"</h2>
      <p class="result">
        "You did it {when}, which makes you a " <b>{rank(river.climate, year)}</b> "."
      </p>
    } else {
      settled = valley.headwaters.count(reach => river.beds.has(reach))
      <h2>"The keeper retires"</h2>
      <p class="result">
        "In {calendar.last_year} years, mussels reached {settled} of the 3 headwaters."
      </p>
    }
    if river.climate == :wild {
      <p class="climate">"This was a wild river, with droughts and floods."</p>
    }
    <ul>
      for reach in valley.headwaters { <Headwater river={river} reach={reach}/> }
    </ul>
    <p class="totals">
      "The fish gave {rides.with_noun("ride", "rides")}, and the river has {river.beds.size} beds."
    </p>
    <footer>
      <button on.click={on.close()}>
        if river.is_over() { "Look around" } else { "Keep tending" }
      </button>
      <button class="primary" on.click={@shows_new_river = true}>"Start a new river"</button>
    </footer>
  </dialog.Dialog>
  if @shows_new_river { <NewRiver on.close={@shows_new_river = false}/> }
}

view Headwater(river: River, reach: Reach) {
  <li>
    if river.beds.get(reach) is some(bed) {
      legs = ancestry.story(river, reach, none)
      year = milestones.founding_year(river, reach) else 1
      when = if year > calendar.last_year { "At retirement" } else { "Year {year}" }
      <svg class="portrait" viewBox="-85 -42 170 132" aria-hidden="true">
        <Riverbed lure={bed.mother.lure}/>
      </svg>
      <h3>{reach.title}</h3>
      <p class="when">"{when}, after {legs.size.with_noun("ride", "rides")}"</p>
      <div class="legs">
        for i, leg in legs key i { <FishIcon kind={leg.fish.kind}/> }
      </div>
    } else {
      <div class="portrait unsettled"><Icon name={icons.star}/></div>
      <h3>{reach.title}</h3>
      <p class="when">"Still waiting"</p>
    }
  </li>
}
