.board { padding: 0.5rem 0.75rem 0.75rem; }

/* ../year_in_view.css keeps these buttons in view, and off the spot where Run floats. */
header { display: flex; align-items: center; gap: 0.4rem; margin-bottom: 0.4rem; }
.date { margin-right: auto; font-size: 1.25rem; white-space: nowrap; }

.chart { container-type: inline-size; position: relative; min-height: 12rem; }
.months { display: grid; grid-auto-columns: 1fr; grid-auto-flow: column; position: absolute; inset: 0; font-size: 0.75rem; text-align: center; color: var(--muted-foreground); }
.months span:nth-child(odd) { background: #f7f2e3; }
.now { position: absolute; inset-block: 0; border-left: 2px solid var(--gold); }
.hint { position: relative; padding-top: 3rem; text-align: center; }

ul { margin: 0; padding: 1.4rem 0 0; list-style: none; }
.ride { position: relative; height: 1.4rem; margin: 0; font-size: 0.78rem; }
.bar { position: absolute; top: 0.5rem; height: 0.4rem; border-radius: 1rem; background: color-mix(in oklab, var(--kind), white 35%); }
.bar :global(svg) { position: absolute; top: -0.5rem; right: -1.3rem; max-width: none; }

/* A caption goes as near to --at as it can without leaving the chart. That's after its bar, or
   before it late in the year, where there's room. */
.caption { --at: var(--end); position: absolute; padding-inline: 1.7rem 0.5rem; translate: clamp(0px, var(--at), 100cqw - 100%) 0; white-space: nowrap; }
.late .caption { --at: var(--start) - 100%; }

/* A narrow chart may have room on neither side, so there it goes over its bar. */
@media (width < 48rem) {
  .ride { height: 2.6rem; }
  .bar { top: 1.4rem; }
  .ride .caption { --at: var(--start); padding-inline: 0; }
}

/* On a phone the date has a line of its own, so that a long one never pushes the buttons along. */
@media (width < 34rem) {
  header { flex-wrap: wrap; row-gap: 0.2rem; }
  .date { width: 100%; }
  header button { flex: 1; }
}
