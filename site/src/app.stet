import widgets/dialog
import widgets/tooltips
import ./game
import ./map/course
import ./map/river_map { RiverMap }
import ./panels/ending { Ending }
import ./panels/lure_cam { LureCam }
import ./panels/new_river { ClearOfChoice }
import ./panels/notice { Notice }
import ./panels/side_panel { SidePanel }
import ./panels/timetable { Timetable }
import ./panels/top_bar { TopBar }
import ./panels/weather_strip { WeatherStrip }
import ./panels/year_board { YearBoard }
import ./playback
import ./year_in_view { YearInView }

// No river and no order is thrown away unless the keeper has said yes.
claim before game.save(seen, next) { next.preserves_work_of(seen) or dialog.confirm returned true }

// Once the keeper has retired, only taking back a year or starting a new river changes the save.
claim before game.save(seen, next) { next.preserves_retirement_of(seen) }

claim never uses Storage.set except [game.save]

view Page() {
  <div
    class="app light"
    class.wild={game.river.climate == :wild}
    style.--map-width="{course.width}"
    style.--map-height="{course.height}"
  >
    <YearInView is_playing={playback.is_playing}>
      <TopBar/>
      <Notice/>
      <main>
        <div class="valley">
          <WeatherStrip river={playback.shown}/>
          <RiverMap/>
          if playback.is_playing { <YearBoard/> } else { <Timetable reach={game.reach}/> }
        </div>
        <aside class="sheet">
          if playback.is_playing { <LureCam/> } else { <SidePanel/> }
        </aside>
      </main>
    </YearInView>
    // The ending goes by itself with a new river, or if another tab takes it back.
    if playback.is_ending_shown and (game.river.is_won() or game.river.is_over()) {
      <Ending river={game.river} on.close={playback.show_ending(false)}/>
    }
    <ClearOfChoice><dialog.ConfirmDialog/></ClearOfChoice>
    <tooltips.Tooltips/>
  </div>
}
