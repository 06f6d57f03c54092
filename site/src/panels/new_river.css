ul { display: grid; gap: 0.9rem; margin: 1rem 0; padding: 0; list-style: none; }
li { display: grid; gap: 0.25rem; margin: 0; }
li button { min-height: 3rem; background: #dcefee; font-weight: 700; }
li button:hover { background: #c6e3e1; }
li p { font-size: 0.88rem; text-align: center; color: var(--muted-foreground); }

/* The rest keeps "Start again" clear of the finger that has just picked a river.

   The choice and the question after it end on the same line, so the question's answers come up in
   the row of the choice's footer. The choice is about 22rem tall, so ending 12rem below the window's
   middle leaves it nearly centered. In a short window, both stay --edge from its top and its foot. */
.new-river, .starting-again :global(.confirm) {
  --edge: 1.2rem;
  --below: max(var(--edge), 50dvh - 12rem);
  max-height: calc(100dvh - var(--below) - var(--edge));
  margin-bottom: var(--below);
}

/* "Start again" comes up at the other end of this row from Cancel. */
footer { display: flex; justify-content: start; }

/* A sideways phone's own bars can leave less than the choice's height and those edges. "Wild river"
   would then touch the footer's row, so the two kinds go side by side. */
@media (height < 23rem) {
  ul { grid-template-columns: 1fr 1fr; align-items: start; }
}
