// A mother on the river's floor, seen from under water.
import ../rules/lure { Lure }
import ./creatures { Shell }
import ./lure_art { LureShape }

// The lure is at the origin. The scene runs from -240 to 240 across, and from -110 to 100 down.
pub view Riverbed(lure: Lure, is_waving: Bool = true) {
  <rect class="depths" x="-240" y="-110" width="480" height="210"/>
  <path
    class="light"
    d="M-150-110h50L-190 100h-50ZM-50-110h26L-90 100h-44ZM50-110h60L60 100H-30ZM170-110h30L170 100h-50Z"
  />
  for x in [-205, -178, -84, 82, 150, 198] {
    <g transform="translate({x} 80)">
      <path
        class="weed"
        d="M0 0C-12-30 12-55-2-95M6 0C20-25 2-45 16-68"
        style.animation-delay="{x * 13}ms"
      />
    </g>
  }
  <g class="flap" class.drawn-in={not is_waving}>
    <path class="mantle" d="M-10 2Q-2 18-8 36H22Q6 20 10 2Z"/>
    <LureShape lure={lure}/>
  </g>
  <g transform="translate(6 58) rotate(-14) scale(1.05)"><Shell/></g>
  <path class="sand" d="M-240 72Q-150 58-60 74T90 70 240 66V100H-240Z"/>
  for i in 0..22 {
    <ellipse
      class="pebble"
      cx={i * 22 - 232}
      cy={79 + i * 7 % 17}
      rx={5 + i * 5 % 7}
      ry={3 + i * 3 % 4}
      opacity={0.4 + F64(i % 3) * 0.25}
    />
  }
}
