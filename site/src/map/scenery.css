.hills { fill: none; stroke: var(--contour); stroke-width: 1.2; pointer-events: none }
.tree { fill: currentColor; stroke: var(--land); stroke-width: 0.8; stroke-linejoin: round }
.shade { fill: #0003; stroke: none }
.walls { fill: light-dark(#8d3f2b, #cf7a5f) }
.windows { fill: #ffe3a1 }
.smoke { fill: var(--faint-ink); opacity: 0.25 }
.creek { fill: var(--water); pointer-events: none }
