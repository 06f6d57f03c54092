/* The map sets these colors for each season. */
.land, .hill, .crown, .water * { transition: fill 1.2s, stroke 1.2s; }
.land { fill: var(--land); }
.hill.low { fill: color-mix(in oklab, var(--land), #7d9a68 16%); }
.hill.high { fill: color-mix(in oklab, var(--land), #6f8c70 32%); }

.rock { fill: #9aa3a0; }
.rock-shadow { fill: #7c8789; }
.snow { fill: #fbfdfc; }

.banks { color: #efe3bd; }
.water { color: var(--water); }
.pool { fill: currentColor; stroke: currentColor; }
.channel { fill: none; stroke: currentColor; stroke-linecap: round; stroke-linejoin: round; }
.current, .waves { fill: none; stroke: white; stroke-width: 1.8; stroke-linecap: round; opacity: 0.55; }

/* The paths run upstream, so the dashes move backward along them. */
.current { stroke-dasharray: 9 27; animation: flow 2.6s linear infinite; }
@keyframes flow { to { stroke-dashoffset: 36; } }

.trunk { stroke: #6b5637; stroke-width: 2.5; }
.pine { fill: #46745c; }
.crown { fill: var(--leaves); }
.shade-1 { fill: color-mix(in oklab, var(--leaves), #2f5d3a 28%); }
.shade-2 { fill: color-mix(in oklab, var(--leaves), #f0dc82 28%); }

.reeds { stroke: #7d8b43; stroke-width: 2; stroke-linecap: round; }
.wall { fill: #fbf4e2; }
.roof { fill: #a9553b; }
.wheel { fill: none; stroke: #6b5637; stroke-width: 2; }
