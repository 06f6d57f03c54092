.pairing { display: grid; grid-template-columns: 2fr 3fr; gap: 0.6rem; }
.portrait { display: block; width: 100%; border-radius: 0.6rem; }
.parents p { display: grid; margin-top: 0.45rem; line-height: 1.25; }
.parents span { font-size: 0.8rem; color: var(--muted-foreground); }
.parents .mother b { color: var(--mother); }
.parents .father b { color: var(--father); }

.mussels { display: grid; grid-template-columns: repeat(auto-fill, minmax(6rem, 1fr)); gap: 0.4rem; margin: 0; padding: 0; list-style: none; }
.mussels li { display: grid; grid-template-rows: 1fr auto auto; overflow: hidden; margin: 0; border: 1px solid var(--rule); border-radius: 0.5rem; background: white; }
.mussels .mother { border-color: var(--mother); }
.mussels .father { border-color: var(--father); }
.mussels .pointed { box-shadow: 0 0 0 2px var(--gold); }

.tank { position: relative; display: grid; align-content: space-between; padding: 0.2rem 0.8rem 0; background: #dcefee; }
.caption { display: flex; flex-wrap: wrap; align-items: baseline; gap: 0 0.2rem; margin: 0 -0.5rem -0.35rem; line-height: 1.15; }
.name { font-size: 0.75rem; }
.traits { margin-left: auto; font-size: 0.65rem; color: #4c6664; }
.kept-tag { position: absolute; bottom: 0; left: 0; padding: 0 0.25rem; border-top-right-radius: 0.3rem; background: var(--deep); font-size: 0.65rem; font-weight: 700; line-height: 1.3; color: white; }

.admirers { display: flex; flex-wrap: wrap; justify-content: center; gap: 0 0.35rem; padding: 0.1rem; font-size: 0.72rem; color: var(--muted-foreground); }
.admirers span { font-weight: 700; color: color-mix(in oklab, var(--kind), black 25%); }
.admirers .dead-end { font-weight: 400; font-style: italic; }

.roles { display: grid; grid-template-columns: 1fr 1fr; align-self: end; border-top: 1px solid var(--rule); }
.roles button { justify-content: center; min-height: 1.55rem; padding: 0; border-radius: 0; font-size: 0.75rem; text-align: center; text-transform: capitalize; outline-offset: -2px; }
.roles button:hover { background: var(--paper); }
.roles .as-mother[aria-pressed="true"] { background: var(--mother); color: white; }
.roles .as-father[aria-pressed="true"] { background: var(--father); color: white; }
.roles .keep { grid-column: 1 / -1; border-top: 1px solid var(--rule); }
.roles .keep[aria-pressed="true"] { background: #c5e2df; font-weight: 700; color: var(--deep); }

@media (pointer: coarse) { .roles button { min-height: 2.4rem; } }
