.sign { cursor: pointer; outline: none; }
.halo { fill: transparent; stroke: transparent; stroke-width: 3; transition: fill 0.15s; }
.sign:hover .halo { fill: #ffffff70; }
.sign[aria-pressed="true"] .halo { fill: #ffffff80; stroke: var(--deep); }
.sign:focus-visible .halo { stroke: var(--deep); stroke-dasharray: 5 4; }

.tether { stroke: #5b5238; stroke-width: 1.5; stroke-dasharray: 2 4; stroke-linecap: round; }
.vacant { fill: #fffaf0b0; stroke: #6f6a50; stroke-width: 1.5; stroke-dasharray: 3 3; }
.disc { fill: #fffaf0; stroke: #4b3d2c; stroke-width: 2; }
.star { fill: #fffaf0; stroke: #8a6410; stroke-width: 1.5; stroke-linejoin: round; }
.has-bed .star { fill: var(--gold); }

.medallion { animation: surface 0.7s cubic-bezier(0.3, 1.8, 0.5, 1); }
@keyframes surface { from { scale: 0; } }

text { paint-order: stroke; stroke: #f6f3dcd0; stroke-width: 4; stroke-linejoin: round; }
.name { font: italic 16px var(--font-heading); text-anchor: middle; fill: #4a4a34; }
.has-bed .name, .goal .name { font-weight: 700; fill: var(--deep); }
.month { font-size: 14px; font-weight: 700; fill: #a03e1c; translate: 5px 0; }
.month.resting { font-style: italic; font-weight: 500; fill: #66705f; }

.dam { stroke: #4c4a48; stroke-width: 10; }
.stripes { stroke: #e2583e; stroke-width: 5; stroke-dasharray: 6 5; }
.chevrons { fill: none; stroke: #17603a; stroke-width: 2.5; stroke-linecap: round; }

.mud { stroke: #c9a468; }

.flow-tag rect { stroke: #fffaf0; stroke-width: 1.2; }
.flow-tag text { stroke: none; font-size: 13px; font-weight: 700; text-anchor: middle; fill: white; }
.dry rect { fill: #9a4a1a; }
.pumped rect { fill: #17603a; }

.cost circle { fill: #ece6d2; stroke: #6f6a50; stroke-width: 1.5; }
.cost text { stroke: none; font-size: 14px; font-weight: 700; text-anchor: middle; fill: #4a4a34; }
.affordable circle { fill: var(--gold); stroke: #8a6410; animation: beckon 1s ease-in-out infinite alternate; }
@keyframes beckon { to { scale: 1.2; } }

.young rect { fill: #fff0b8; stroke: #8a6410; stroke-width: 1.2; animation: surface 0.5s cubic-bezier(0.3, 1.8, 0.5, 1); }
.young text { stroke: none; font-size: 13px; font-weight: 700; text-anchor: middle; fill: #5d430a; }

/* A small map's signs grow. 46.8rem is its width in a 48rem window, less the page's two margins of
   0.6rem. It's repeated in floods.css, and ../year_in_view.css says when the map is a container. */
@container map (width < 46.8rem) {
  .name { font-size: 24px; translate: 0 5px; }
  .month { font-size: 22px; }
  .flow-tag { scale: 1.5; translate: 0 10px; }
  [data-barrier="weir"] .flow-tag { translate: -6px 16px; }
  [data-barrier="culvert"] .flow-tag { translate: 62px -44px; }
  [data-barrier="falls"] .flow-tag { translate: 56px 4px; }
}

/* On a phone these come to 12 pixels or more, and some have to shift to keep apart. */
@media (width < 34rem) {
  .name { font-size: 36px; stroke-width: 6; translate: var(--across, 0px) var(--down, 12px); }
  .month { font-size: 28px; }
  .young > * { scale: 1.5; translate: -10px -6px; }
  [data-reach="mouth"] { --across: -28px; }
  [data-reach="landing"] { --across: -24px; }
  [data-reach="mouth"] .month { translate: 0 -28px; }
  [data-reach="heron"] { --across: 8px; }
  [data-reach="alder"] { --across: -46px; --down: 6px; }
  [data-reach="cress"] { --across: 8px; --down: 6px; }
  [data-reach="cress"] .young > * { translate: -4px -34px; }
  [data-reach="fern"] { --across: 26px; }
  [data-reach="willow"] { --across: 8px; }
  [data-reach="mill"] { --across: -14px; }
  [data-reach="glide"] { --across: -28px; }
  [data-reach="tarn"] { --across: -2px; }
  [data-reach="gorge"] { --across: 56px; --down: 4px; }
  [data-reach="source"] { --across: 6px; }
}
