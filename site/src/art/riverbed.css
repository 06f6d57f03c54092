.depths { fill: #3d8b8f; }
.light { fill: #d9fff2; opacity: 0.11; }
.sand { fill: #c9b585; }
.pebble { fill: #7f7560; }
.mantle { fill: #dcae8a; }

.weed { fill: none; stroke: #256b55; stroke-width: 5; stroke-linecap: round; animation: sway 3s ease-in-out infinite alternate; }
@keyframes sway { from { transform: skewX(-7deg); } to { transform: skewX(7deg); } }

.flap { transition: transform 0.5s; }
.drawn-in { transform: translateY(26px) scale(0.62); }
