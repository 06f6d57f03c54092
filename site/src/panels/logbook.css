.logbook { width: min(58rem, 100vw - 1.5rem); max-width: none; }
.with-floods { width: min(76rem, 100vw - 1.5rem); }
header { display: flex; align-items: center; justify-content: space-between; margin-bottom: 0.6rem; }

/* A flood's row may name ten mussels. */
.taken { display: block; min-width: 14rem; font-size: 0.8rem; white-space: normal; }
.name { white-space: nowrap; }

/* On a phone a row is a card, and they need its whole width. */
@media (width < 34rem) {
  .logbook :global(td):has(.taken) { padding-inline-start: 0; }
  .logbook :global(td):has(.taken)::before { display: block; float: none; margin-inline: 0; }
}
