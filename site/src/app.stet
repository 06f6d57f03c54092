import ./game
import ./map/river_map { RiverMap }
import ./panels/reach_panel { ReachPanel }
import ./panels/timetable { Timetable }
import ./panels/top_bar { TopBar }

view Page() {
  <div class="app light">
    <TopBar/>
    <main>
      <div class="valley">
        <RiverMap/>
        <Timetable reach={game.reach}/>
      </div>
      <aside class="sheet"><ReachPanel reach={game.reach}/></aside>
    </main>
  </div>
}
