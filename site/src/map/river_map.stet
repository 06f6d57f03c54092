import extra/zoomable { Zoom, Zoomable }
import ../game
import ../panels/passage_dialog { PassageDialog }
import ../playback
import ../rules/calendar { Day }
import ../rules/prospects
import ../rules/river { River }
import ../rules/valley { Barrier, Reach }
import ./course
import ./floods { Boulders, FloodWarnings, Surge }
import ./markers { BarrierSign, ReachSign }
import ./scenery { Scenery }
import ./shoal { Shoal }
import ./trails { PlannedRides, Rides }

type Season = spring | summer | autumn | winter

table season_of(day: Day) -> Season {
  0..=149   => :spring
  150..=239 => :summer
  240..=299 => :autumn
  else      => :winter
}

// What the marks on a reach's pool say, for those who can't see them.
fn flood_note(river: River, reach: Reach) -> Text? {
  if river.boulders.has(reach) { return "boulders" }
  "flood in year {try prospects.floods_ahead(river, reach).first()}"
}

pub view RiverMap() {
  var inspected: Barrier? = none
  var zoom = Zoom()
  live season = if playback.is_playing { season_of(playback.reel.today()) } else { :spring }
  live arrivals = if playback.is_playing { playback.reel.arrivals() } else { [] }

  // The rest of keeping a year in view is in ../year_in_view.stet.
  task start_year_with_whole_map {
    run while playback.is_playing

    @zoom = Zoom()
  }

  <Zoomable label="Map of the river" zoom={edit @zoom} most={4.0} id="map" class="frame">
    <svg
      class="map {@season.name}"
      viewBox="0 0 {course.width} {course.height}"
      role="group"
      aria-label="The valley"
    >
      <Scenery/>
      if playback.is_playing and playback.reel.flood is some(flood) {
        <Surge stretch={flood.stretch}/>
      }
      <Boulders reaches={playback.shown.boulders}/>
      if playback.is_playing {
        <Rides class="ridden" rides={@arrivals}/>
        <Shoal
          time={playback.reel.time}
          waters={playback.shown.waters()}
          carriers={playback.reel.carriers()}
        />
      } else {
        <Shoal time={0.0} waters={game.river.waters()} carriers={[]}/>
        if game.tab == :story {
          <Rides class="traced" rides={game.story}/>
        } else if not game.river.is_over() {
          <PlannedRides river={game.river}/>
        }
      }
      <FloodWarnings river={playback.shown}/>
      for barrier in Barrier.all {
        <BarrierSign
          barrier={barrier}
          river={playback.shown}
          on.select={if not playback.is_playing { @inspected = barrier }}
        />
      }
      for reach in Reach.all {
        <ReachSign
          reach={reach}
          bed={playback.shown.beds.get(reach)}
          young={prospects.young_to_come(playback.shown, reach, @arrivals)}
          flood_note={flood_note(playback.shown, reach)}
          is_selected={game.reach == reach}
          on.select={game.visit(reach)}
        />
      }
    </svg>
  </Zoomable>
  if @inspected is some(barrier) {
    <PassageDialog barrier={barrier} on.close={@inspected = none}/>
  }
}
