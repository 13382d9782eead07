.name, .detail { stroke: var(--land); stroke-width: 4; paint-order: stroke; stroke-linejoin: round }
.name { fill: var(--ink); font-family: var(--font-heading); font-weight: 700 }
.detail { fill: var(--faint-ink) }

.dry { color: var(--dry) }
.rains { color: var(--rains) }
.stand { transition: color 0.3s }
.resting { color: light-dark(#aab0a0, #56604f) }
.resting .name { fill: var(--faint-ink) }

.ground { fill: color-mix(in srgb, currentColor 24%, var(--land)); stroke: currentColor; stroke-width: 1.2 }
.ground.bare { fill: transparent; stroke: none }
.ground.yard { fill: var(--paper); stroke: var(--gravel) }
.ground.stranded { stroke: var(--stop); stroke-width: 2.5; stroke-dasharray: 6 4 }
.junction { fill: var(--paper); stroke: var(--ink); stroke-width: 3 }

.year rect { fill: var(--paper); stroke: currentColor; stroke-width: 1.2 }
.year text { fill: var(--ink); font-weight: 700 }
.resting .year text { fill: var(--faint-ink) }

.no-route rect { fill: var(--stop) }
.no-route text { fill: var(--paper); font-weight: 700 }

.place { cursor: pointer; outline: none }
.place:hover .ground { stroke: var(--chosen); stroke-width: 2 }
.place:is(.selected, :focus-visible) .ground { stroke: var(--chosen); stroke-width: 4 }
