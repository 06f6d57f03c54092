import ./game
import ./map/river_map { RiverMap }
import ./panels/reach_panel { ReachPanel }
import ./panels/timetable { Timetable }

view Page() {
  <div class="app light">
    <header class="top">
      <h1>"Mussels Need a Ferry"</h1>
      <button class="primary" on.click={game.run_year()}>"Run year {game.river.year}"</button>
    </header>
    <main>
      <div class="valley">
        <RiverMap/>
        <Timetable reach={game.reach}/>
      </div>
      <aside class="sheet"><ReachPanel reach={game.reach}/></aside>
    </main>
  </div>
}
