.app { min-height: 100dvh; background: var(--paper); }
main { display: grid; grid-template-columns: minmax(0, 1fr); gap: 0.6rem; padding: 0.6rem; }
.valley { display: grid; grid-template-columns: minmax(0, 1fr); align-content: start; gap: 0.6rem; }
aside { display: grid; grid-template-columns: minmax(0, 1fr); align-content: start; gap: 0.5rem; padding: 0.75rem; }

@media (width < 72rem) {
  main { max-width: 56rem; margin-inline: auto; }
}

/* The map is as large as it can be with the timetable still in the window. */
@media (width >= 72rem) {
  .app { --beside-map: 22.2rem; }
  .wild { --beside-map: 25.3rem; }

  main {
    grid-template-columns: minmax(0, max(52rem, (100dvh - var(--beside-map)) * 1000 / 520)) clamp(27rem, 35vw, 38rem);
    justify-content: center;
  }

  /* The notebook is as tall as the other column, and scrolls if it has more. */
  aside { contain: size; grid-auto-rows: max-content; overflow-y: auto; }
}

/* On a phone, the Run button floats over the foot of the page. */
@media (width < 48rem) {
  main { padding-bottom: 4.5rem; }
}
