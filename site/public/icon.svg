<svg xmlns="http://www.w3.org/2000/svg" viewBox="-64 -64 128 128">
  <circle r="64" fill="#8fcbd6"/>
  <g transform="rotate(-18)">
    <path fill="#4b3d2c" d="M-48 6C-50-14-32-30-14-30S44-20 50 2C52 20 22 30-6 30S-46 22-48 6Z"/>
    <path fill="none" stroke="#c9b585" stroke-width="5" d="M-42-12C-44 30 44 28 40-12M-30-24C-28 4 12 2 11-26"/>
  </g>
</svg>
