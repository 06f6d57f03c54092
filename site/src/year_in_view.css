/* The room that year_in_view.stet scrolls to. #map is in map/river_map.stet, #year-controls in
   panels/year_board.stet, and .top and its Run button in panels/top_bar.stet. */
.year-in-view { display: contents; }
.year-in-view :global(#map) { scroll-margin-top: 0.3rem; }

/* The bars, a forecast, a one-column page's largest map, the buttons and the room below them come
   to about 45rem. In a shorter window, the top bar scrolls away and gives up its room. */
@media (height < 45rem) {
  .playing :global(.top) { position: static; }
}

/* The map shrinks if it still has to, which an upright phone's never does. It leaves 0.3rem above
   itself, 1.2 between itself and the buttons, 2.2 for a touch screen's buttons, and 0.5 to spare. */
@media (width >= 34rem) {
  .playing :global(#map) {
    --around-map: 4.2rem;
    justify-self: center;
    width: min(100%, (100svh - var(--around-map)) * var(--map-width) / var(--map-height));
  }
}

/* A map's signs grow when it's under 46.8rem wide (map/markers.css). They do so on a one-column
   page, and where the rule above can shrink a map that far. Such a map is 24.3rem tall, so with the
   4.2rem around it, that takes a window of under 29rem. */
@media (width < 72rem) or (height < 29rem) {
  .year-in-view :global(#map) { container: map / inline-size; }
}

/* A year starts with room below the buttons, for the first rides. That also keeps Skip off the spot
   where a phone's Run button floats, so that a second tap on one doesn't press the other. */
.year-in-view :global(#year-controls) { scroll-margin-bottom: var(--run-spot-height); }

/* Held sideways, a phone has no room below the buttons, so they stay to the left of Run's spot.
   Every sideways phone that the page is for is over 40rem wide. */
@media (40rem <= width < 48rem) and (height < 45rem) {
  .year-in-view :global(#year-controls) { padding-right: var(--run-spot-width); }
}
