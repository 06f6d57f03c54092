.chart { display: block; width: 100%; overflow: visible; }
.field { fill: #faf5e6; stroke: var(--rule); stroke-width: 0.5; }
.axis { font-size: 4.5px; fill: var(--muted-foreground); }

.taste circle { fill: var(--kind); fill-opacity: 0.2; stroke: var(--kind); stroke-width: 0.5; }
.dead-end circle { fill-opacity: 0.08; stroke-dasharray: 1.5 1.5; }
.taste text { paint-order: stroke; stroke: #faf5e6d0; stroke-width: 1.2; stroke-linejoin: round; font-size: 4.6px; font-weight: 700; text-anchor: middle; fill: color-mix(in oklab, var(--kind), black 30%); }

.young { fill: #ffffff70; stroke: var(--deep); stroke-width: 0.6; stroke-dasharray: 2 1.2; transition: x 0.25s, y 0.25s; }

.dot circle { fill: #4b3d2c; stroke: white; stroke-width: 0.5; transition: scale 0.15s; }
.dot text { font-size: 4.2px; font-weight: 700; text-anchor: middle; fill: white; }
.mother { color: var(--mother); }
.father { color: var(--father); }
:is(.mother, .father) circle { fill: currentColor; }
.kept-square { fill: none; stroke: var(--deep); stroke-width: 0.6; }
.tie { stroke: currentColor; stroke-width: 0.7; }
.pointed circle { scale: 1.5; stroke: var(--gold); }
.pointed .parent-badge circle { scale: 1.15; }
