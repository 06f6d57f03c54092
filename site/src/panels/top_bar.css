/* ../year_in_view.css lets the bar scroll away while a short window shows a year. */
.top { position: sticky; top: 0; z-index: 5; display: flex; flex-wrap: wrap; justify-content: flex-end; align-items: center; gap: 0.3rem 1rem; padding: 0.45rem 0.9rem; background: var(--deep); color: #f6f1e1; }
h1 { font-size: 1.4rem; color: inherit; white-space: nowrap; }

.goals { display: flex; gap: 0.3rem; margin: 0 auto 0 0; padding: 0; list-style: none; }
.goals li { margin: 0; }
.goals button { display: flex; align-items: center; gap: 0.3rem; padding: 0.2rem 0.6rem; border-radius: 1rem; background: #ffffff14; color: #cfe0dc; font-size: 0.8rem; white-space: nowrap; }
.goals button:hover { background: #ffffff2c; }
.settled button { color: var(--gold); }
.settled :global(svg) { fill: currentColor; }

.year, .grants { display: flex; align-items: center; gap: 0.3rem; white-space: nowrap; font-variant-numeric: tabular-nums; }
.grants :global(svg) { color: var(--gold); }

.run { min-width: 8.6rem; border: 0; background: var(--gold); color: #33260a; font-weight: 700; }
.run:hover { background: #ffd66e; }

.win { border: 1px solid var(--gold); background: none; color: var(--gold); white-space: nowrap; }
.win:hover { background: #ffffff2c; }

.tools { display: flex; }
.tools button { color: inherit; }
.tools button:hover { background: #ffffff2c; }

@media (width < 72rem) {
  .goals span { display: none; }
  .goals button { padding: 0.4rem; }
}

@media (width < 48rem) {
  .top { gap: 0.2rem 0.6rem; padding-inline: 0.6rem; }
  h1 { flex: 1 0 60%; font-size: 1.2rem; }
  .goals { margin: 0; }
  .year, .grants { font-size: 0.8rem; }
  .tools { margin-right: auto; }

  /* If its size or place changes, so does its spot in ../app.css. */
  .run { position: fixed; inset: auto 0.8rem 0.8rem auto; min-height: 3rem; border-radius: 2rem; box-shadow: 0 2px 10px #0005; }
  .run:disabled { display: none; }
}
