.frame { position: relative; flex: 1; min-height: 0; overflow: hidden; background: var(--land); container-type: inline-size }

#map { position: absolute; inset: 0; width: 100%; height: 100%; text-anchor: middle; user-select: none; touch-action: none }

.top { position: absolute; inset: 0.75rem 0.75rem auto; z-index: 1; display: flex; flex-wrap: wrap; gap: 0.5rem; justify-content: end; pointer-events: none }
.top > :global(:first-child) { margin-right: auto }

.raining { --land: light-dark(#dfe9e6, #17232a); --contour: light-dark(#cddbd8, #213038) }

#map { cursor: grab; outline-offset: -2px }
#map:focus:not(:focus-visible) { outline: none }
#map.drawing { cursor: crosshair }
.sketch { stroke: var(--chosen); stroke-width: 4; stroke-dasharray: 8 6; pointer-events: none }
