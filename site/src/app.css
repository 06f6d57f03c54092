main { display: grid; grid-template-columns: minmax(0, 1fr) 30rem; gap: 0.75rem; padding: 0.75rem; }
.app { min-height: 100dvh; background: var(--paper); }
aside { display: grid; align-content: start; gap: 0.5rem; padding: 0.75rem; }
.valley { display: grid; grid-template-columns: minmax(0, 1fr); align-content: start; gap: 0.6rem; }
