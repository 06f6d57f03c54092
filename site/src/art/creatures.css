.fish-icon { width: 2.1rem; flex: none; }
.fins { fill: color-mix(in oklab, var(--kind), black 22%); }
.body { fill: var(--kind); stroke: color-mix(in oklab, var(--kind), black 35%); stroke-width: 1.5; }
.marks { fill: none; stroke: color-mix(in oklab, var(--kind), black 32%); stroke-width: 3; stroke-linecap: round; }
.kind-trout .marks { stroke: #fff3e6; stroke-width: 4; }
.kind-darter .marks { stroke: #ffb15e; }
.kind-carp .marks { stroke-width: 1.5; }
.eye { fill: #fffbe8; }

.valve { fill: #4b3d2c; stroke: #261e15; stroke-width: 3; }
.rings { fill: none; stroke: #94814f; stroke-width: 2.5; stroke-linecap: round; }
.beak { fill: #e4dcc8; opacity: 0.85; }
