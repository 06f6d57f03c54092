.logbook { width: min(58rem, 100vw - 1.5rem); max-width: none; }
header { display: flex; align-items: center; justify-content: space-between; margin-bottom: 0.6rem; }

/* A flood's row may name ten mussels. */
.taken { display: block; max-width: 16rem; white-space: normal; }
