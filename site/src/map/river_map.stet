import extra/zoomable { Zoomable }
import ../game
import ../panels/passage_dialog { PassageDialog }
import ../rules/valley { Barrier, Reach }
import ./course
import ./markers { BarrierSign, ReachSign }
import ./trails { PlannedRides }
import ./scenery { Scenery }
import ./shoal { Shoal }

pub view RiverMap() {
  var inspected: Barrier? = none

  <Zoomable label="Map of the river" most={4.0}>
    <svg
      class="map"
      viewBox="0 0 {course.width} {course.height}"
      role="group"
      aria-label="The valley"
    >
      <Scenery/>
      <PlannedRides river={game.river}/>
      <Shoal time={0.0} open={game.river.passages.open}/>
      for barrier in Barrier.all {
        <BarrierSign
          barrier={barrier}
          passages={game.river.passages}
          on.select={@inspected = barrier}
        />
      }
      for reach in Reach.all {
        <ReachSign
          reach={reach}
          bed={game.river.beds.get(reach)}
          is_selected={game.reach == reach}
          on.select={game.visit(reach)}
        />
      }
    </svg>
  </Zoomable>
  if @inspected is some(barrier) {
    <PassageDialog barrier={barrier} on.close={@inspected = none}/>
  }
}
