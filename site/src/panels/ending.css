.ending { width: min(40rem, 100vw - 1.5rem); max-width: none; text-align: center; }
h2 { margin-bottom: 0.3rem; font-size: 1.7rem; }
h3 { margin-top: 0.4rem; font-size: 1.05rem; }

ul { display: grid; grid-template-columns: repeat(3, minmax(0, 1fr)); gap: 0.7rem; margin: 1rem 0; padding: 0; list-style: none; }
li { margin: 0; }
.portrait { display: grid; place-items: center; width: 100%; aspect-ratio: 170 / 132; border-radius: 0.6rem; }
.unsettled { background: #dcefee; font-size: 2rem; color: #6f9492; }
.when { font-size: 0.85rem; color: var(--muted-foreground); }
.legs { display: flex; flex-wrap: wrap; justify-content: center; }

footer { display: flex; justify-content: center; gap: 0.5rem; margin-top: 1rem; }
