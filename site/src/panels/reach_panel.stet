// What the keeper sees on visiting a reach, whether or not it has a bed.
import ../game
import ../rules/valley { Reach }
import ./bed_panel { BedPanel }

pub view ReachPanel(reach: Reach) {
  <h2>{reach.title}</h2>
  if game.river.beds.get(reach) is some(bed) {
    <BedPanel key={reach} reach={reach} bed={bed}/>
  } else {
    <p>"No mussels live here yet."</p>
  }
}
