ul { display: grid; gap: 0.7rem; margin: 1rem 0; padding: 0; list-style: none; }
li { display: grid; grid-template-columns: 9rem 1fr; align-items: center; gap: 0.8rem; margin: 0; }
li button { min-height: 3rem; background: #dcefee; font-weight: 700; }
li button:hover { background: #c6e3e1; }
footer { display: flex; justify-content: end; }
