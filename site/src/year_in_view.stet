// A year starts with the whole map, Pause, Faster and Skip in view. The scrolling is here, and
// year_in_view.css makes the room. The map's zoom is its own, so map/river_map.stet resets that.

// This goes around the top bar, the map and the board under it.
pub view YearInView(is_playing: Bool, children: view()) {
  <div class="year-in-view" class.playing={is_playing}>children()</div>
}

// Goes to the top of the page, and then down just far enough for the buttons under the map. The
// last step gives up the room below them if the map needs it.
pub fn scroll_to_year() {
  Window.scroll("html", 0, 0)
  Window.scroll_into_view("year-controls")
  Window.scroll_into_view("map")
}

// The year's news is at the top, which `scroll_to_year` may have gone past.
pub fn scroll_to_news() { Window.scroll("html", 0, 0) }
