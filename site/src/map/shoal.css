.passengers { fill: #ffe98a90; stroke: #fffbe6; stroke-width: 4; stroke-dasharray: 0 8.9; stroke-linecap: round; animation: swirl 3s linear infinite; }
@keyframes swirl { to { rotate: 360deg; } }
