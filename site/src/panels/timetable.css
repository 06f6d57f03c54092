.timetable { container-type: inline-size; padding: 0.5rem 0.6rem; }
header { display: flex; flex-wrap: wrap; align-items: baseline; gap: 0 0.75rem; margin-bottom: 0.3rem; }

.timetable :global(table) { width: 100%; min-width: 43rem; table-layout: fixed; font-size: 0.76rem; }
.timetable :global(:is(th, td)) { height: auto; padding: 0; background: var(--sheet); text-align: center; }
.timetable :global(th:first-child) { width: 9.2rem; }

.choice { justify-content: center; width: 100%; min-height: 1.8rem; padding: 0; border: 1px solid var(--sheet); border-radius: 0.45rem; background: var(--paper); color: var(--deep); font-weight: 600; text-align: center; outline-offset: -2px; }
.choice:hover { background: #f7e3a9; }
.choice[aria-pressed="true"] { background: var(--deep); color: white; }

.kind { display: flex; align-items: center; gap: 0.35rem; padding-right: 0.4rem; }
.kind small { margin-left: auto; font-size: 0.7rem; color: var(--muted-foreground); }

.slot { display: grid; align-items: center; height: 1.7rem; padding: 0 2px; }
.timetable:has(.choice) .slot { cursor: pointer; }
.chosen { background: #f9e7b0; }

.sailing { display: flex; align-items: center; justify-content: center; gap: 0.25rem; min-height: 1.3rem; padding: 0.05rem 0.1rem; border: 1px solid transparent; border-radius: 1rem; font-size: 0.72rem; line-height: 1; white-space: normal; color: #7b7566; }
.taken { background: color-mix(in oklab, var(--kind), black 24%); color: white; }
.taken b { color: #ffeaa6; }
.wasted { border-color: #b3402a; background: #fdeae2; color: #9a2f1a; }
.wasted b { color: inherit; }
.wary { border: 1px dashed var(--kind); color: color-mix(in oklab, var(--kind), black 30%); }

@media (pointer: coarse) { .choice { min-height: 2.6rem; } }

@media (width < 48rem) {
  .timetable :global(table) { min-width: 41rem; }
  .slot { height: 2.1rem; }
  .timetable :global(th:first-child) { width: 6.4rem; }
  .kind { flex-wrap: wrap; gap: 0 0.3rem; }
  .kind small { margin: -0.4rem 0 0 2.4rem; }
}

/* Where the table is wider than its sheet, a line says so. */
.more-months { display: none; align-items: center; justify-content: end; gap: 0.3rem; margin-bottom: 0.3rem; padding: 0.2rem 0.5rem; border-radius: 0.45rem; background: #dcefee; font-size: 0.8rem; font-weight: 700; color: var(--deep); }

@container (width < 41rem) {
  .more-months { display: flex; }
  .timetable :global(.months) { margin-inline: 0; padding-inline: 0; }
}
