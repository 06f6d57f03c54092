.top { position: sticky; top: 0; z-index: 5; display: flex; flex-wrap: wrap; align-items: center; gap: 0.3rem 1rem; padding: 0.45rem 0.9rem; background: var(--deep); color: #f6f1e1; }
h1 { font-size: 1.4rem; color: inherit; white-space: nowrap; }

.goals { display: flex; gap: 0.3rem; margin: 0 auto 0 0; padding: 0; list-style: none; }
.goals li { margin: 0; }
.goals button { display: flex; align-items: center; gap: 0.3rem; padding: 0.2rem 0.6rem; border-radius: 1rem; background: #ffffff14; color: #cfe0dc; font-size: 0.8rem; white-space: nowrap; }
.goals button:hover { background: #ffffff2c; }
.settled button { color: var(--gold); }
.settled :global(svg) { fill: currentColor; }

.year, .grants { display: flex; align-items: center; gap: 0.3rem; white-space: nowrap; font-variant-numeric: tabular-nums; }
.grants :global(svg) { color: var(--gold); }

.run { min-width: 8.6rem; border: 0; background: var(--gold); color: #33260a; font-weight: 700; }
.run:hover { background: #ffd66e; }

.tools { display: flex; }
.tools button { color: inherit; }
.tools button:hover { background: #ffffff2c; }
