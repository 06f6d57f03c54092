ul { display: grid; gap: 0.9rem; margin: 1rem 0; padding: 0; list-style: none; }
li { display: grid; gap: 0.25rem; margin: 0; }
li button { min-height: 3rem; background: #dcefee; font-weight: 700; }
li button:hover { background: #c6e3e1; }
li p { font-size: 0.88rem; text-align: center; color: var(--muted-foreground); }

/* "Start again" comes up at the other end of this row. */
footer { display: flex; justify-content: start; }

/* A sideways phone's own bars can leave so little room that "Wild river" would touch that row. */
@media (height < 23rem) {
  ul { grid-template-columns: 1fr 1fr; align-items: start; }
}
