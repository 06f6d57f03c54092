/* The layout changes at three widths, here and in the other sheets. Under 72rem the page has one
   column, under 48rem the Run button floats, and under 34rem it's an upright phone's. */
.app { min-height: 100dvh; background: var(--paper); }
main { display: grid; grid-template-columns: minmax(0, 1fr); gap: 0.6rem; padding: 0.6rem; }
.valley { display: grid; grid-template-columns: minmax(0, 1fr); align-content: start; gap: 0.6rem; }
aside { display: grid; grid-template-columns: minmax(0, 1fr); align-content: start; gap: 0.5rem; padding: 0.75rem; }

@media (width < 72rem) {
  main { max-width: 56rem; margin-inline: auto; }
}

/* The map is as large as it can be with the timetable still in the window. The two bars, the
   timetable and the gaps between them take 22.2rem, and a wild river's forecast takes 3.1 more. */
@media (width >= 72rem) {
  .app { --beside-map: 22.2rem; }
  .wild { --beside-map: 25.3rem; }

  main {
    grid-template-columns: minmax(0, max(52rem, (100dvh - var(--beside-map)) * var(--map-width) / var(--map-height))) clamp(27rem, 35vw, 38rem);
    justify-content: center;
  }

  /* The notebook is as tall as the other column, and scrolls if it has more. */
  aside { contain: size; grid-auto-rows: max-content; overflow-y: auto; }
}

/* On a phone, the Run button floats over the foot of the page (panels/top_bar.css). It's 8.6rem by
   3, and 0.8 from the window's corner. Its spot is all of that, with a little to spare. */
.app { --run-spot-width: 9.5rem; --run-spot-height: 4.5rem; }

@media (width < 48rem) {
  main { padding-bottom: var(--run-spot-height); }
}
