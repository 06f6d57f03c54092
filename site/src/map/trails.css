.trail { pointer-events: none; color: color-mix(in oklab, var(--kind), black 18%); }
.casing { fill: none; stroke: #fffcf4b0; stroke-width: 7; stroke-linecap: round; }
.line { fill: none; stroke: currentColor; stroke-width: 3.2; stroke-linecap: round; }
.head { fill: currentColor; stroke: #fffcf4; stroke-width: 1.2; }

.planned .line { stroke-dasharray: 5 7; animation: travel 0.9s linear infinite; }
@keyframes travel { to { stroke-dashoffset: -12; } }
.unusual { opacity: 0.45; }
