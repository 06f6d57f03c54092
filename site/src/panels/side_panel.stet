// The keeper's notebook, beside the map.
import widgets/tabs
import ../game { Tab }
import ./fish_panel { FishPanel }
import ./reach_panel { ReachPanel }
import ./story_panel { StoryPanel }

pub view SidePanel() {
  <header>
    <h2>{game.reach.title}</h2>
    <tabs.Tabs
      id="notebook"
      aria-label="Notebook"
      items={Tab.all}
      selected={game.tab}
      on.select={game.turn_to(value)}
    >
      view label(tab) { "{tab.title}" }
    </tabs.Tabs>
  </header>
  <tabs.Panel id="notebook" class="page">
    match game.tab {
      :bed => <ReachPanel reach={game.reach}/>
      :fish => <FishPanel key={game.reach} reach={game.reach}/>
      :story => <StoryPanel reach={game.reach}/>
    }
  </tabs.Panel>
}
