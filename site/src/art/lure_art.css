.lure-icon { display: block; width: 100%; }

/* Each lure sets its own duration, from its twitch. */
.lure { animation: twitch 1s ease-in-out infinite; }
@keyframes twitch {
  0%, 100% { transform: rotate(-5deg) skewY(3deg) translateY(1px); }
  45% { transform: rotate(6deg) skewY(-2deg) translate(-2px, -1px); }
}

.flap, .fin { stroke: #5c3a26; stroke-width: 1.3; stroke-linejoin: round; }
.fin { fill: #e59a68; }
.legs { fill: none; stroke: #8a4a2a; stroke-width: 1.8; stroke-linecap: round; }
.markings { fill: none; stroke: #4d2f22; stroke-width: 2.6; stroke-linecap: round; }
.spotted { stroke-width: 4.4; }
.eyespot { fill: #1d1713; stroke: #fff; stroke-width: 1.2; }
