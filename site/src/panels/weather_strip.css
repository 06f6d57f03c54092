.forecast { display: flex; gap: 0.4rem; margin: 0; padding: 0; list-style: none; }
li { flex: auto; display: grid; grid-template-columns: auto auto 1fr; align-content: start; align-items: center; gap: 0 0.4rem; margin: 0; padding: 0.2rem 0.6rem; line-height: 1.25; }
li > :global(svg) { grid-row: span 2; width: 1.3rem; height: 1.3rem; color: var(--deep); }
small { grid-column: span 2; font-size: 0.75rem; color: var(--muted-foreground); }
.forecast [aria-current="true"] { border-color: var(--deep); box-shadow: inset 0 0 0 1px var(--deep); }
.forecast .hazard { background: #f9e9e0; }
.hazard > :is(b, :global(svg)) { color: #9a2f1a; }

@media (width < 48rem) {
  li { flex: 1; grid-template-columns: auto 1fr; padding-inline: 0.45rem; font-size: 0.8rem; }
  li > :global(svg) { grid-row: auto; width: 1rem; height: 1rem; }
  b { grid-column: span 2; }
}
