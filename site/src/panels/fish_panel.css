.kinds { display: grid; grid-template-columns: repeat(6, minmax(0, 1fr)); gap: 0.2rem; }
.kinds button { display: grid; justify-items: center; gap: 0; padding: 0.3rem 0; border-radius: 0.5rem; font-size: 0.78rem; }
.kinds button:hover { background: var(--paper); }
.kinds [aria-pressed="true"] { background: #dcefee; font-weight: 700; }

.habits { display: grid; grid-template-columns: 7.5rem 1fr; align-items: center; gap: 0.8rem; font-size: 0.88rem; }
.weather-note { font-size: 0.88rem; font-weight: 700; color: #9a2f1a; }
.tank { padding: 0.7rem 0.4rem; border-radius: 0.5rem; background: #dcefee; }

.individuals { margin: 0; padding: 0; list-style: none; }
.individuals li { display: grid; grid-template-columns: 5.2rem 1fr 1fr; align-items: center; gap: 0.6rem; margin: 0; padding: 0.45rem 0; border-top: 1px solid var(--rule); }
.who { display: grid; line-height: 1.3; }
.verdict { font-size: 0.78rem; color: var(--muted-foreground); }
.bites { font-weight: 700; color: #1f7040; }
.too_wary { font-weight: 700; color: #a8391f; }

.gauge { display: grid; grid-template-columns: 3.1rem 1fr 1.4rem; align-items: center; gap: 0.3rem; font-size: 0.72rem; }
.gauge b { text-align: right; }
.track { overflow: hidden; height: 0.4rem; border-radius: 1rem; background: var(--paper); }
.track span { display: block; height: 100%; background: #3f9a5f; }
.wariness .track span { background: #cf5b3a; }

.memories { display: flex; flex-wrap: wrap; gap: 0.15rem; }
.memory { width: 3.2rem; border-radius: 0.3rem; background: #f9e9e0; }
