.boulders, .warning, .surge { pointer-events: none; }
.rocks { fill: #9aa3a0; stroke: #4c4a48; stroke-width: 1.5; stroke-linejoin: round; }

.warning { color: #3a5a8c; }
.imminent { color: #b3402a; }
.warning ellipse { fill: currentColor; fill-opacity: 0.12; stroke: currentColor; stroke-width: 3; stroke-dasharray: 7 5; }
.tag rect { fill: currentColor; stroke: #fffaf0; stroke-width: 1.2; }
.tag path { fill: none; stroke: white; stroke-width: 1.6; stroke-linecap: round; }
.tag text { font-size: 13px; font-weight: 700; text-anchor: middle; fill: white; }

.surge { fill: #9c7f52; opacity: 0.88; animation: rise 1s ease-out; }
.torrent { fill: none; stroke: #9c7f52; stroke-linecap: round; }
.foam { fill: none; stroke: #fff8e6; stroke-width: 4; stroke-linecap: round; stroke-dasharray: 14 16; animation: rush 0.35s linear infinite; }
@keyframes rise { from { opacity: 0; } }
@keyframes rush { to { stroke-dashoffset: 30; } }

/* These grow on a small map, at the same width as the signs in markers.css, which says why. */
@container map (width < 46.8rem) {
  .rocks, .tag { scale: 1.5; }

  /* A larger tag needs the middle of its pool. */
  .mooring { transform: none; }
}
