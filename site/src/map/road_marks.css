.traffic { fill: none; stroke: var(--traffic); stroke-linecap: round; transition: stroke-width 0.5s }

.paving { fill: none }
.dirt .edge { stroke: var(--dirt); stroke-width: 4; stroke-dasharray: 10 5 }
.gravel .edge { stroke: var(--gravel); stroke-width: 7 }
.gravel .middle { stroke: var(--paper); stroke-width: 3.5 }
.sealed .edge { stroke: var(--sealed); stroke-width: 8 }
.sealed .middle { stroke: var(--paper); stroke-width: 1.2; stroke-dasharray: 7 7 }
.proposed .edge { stroke: var(--proposal); stroke-width: 4.5; stroke-dasharray: 0 9; stroke-linecap: round }

.signs { font-weight: 700 }
.label {
  fill: var(--faint-ink);
  stroke: var(--land);
  stroke-width: 3;
  stroke-linejoin: round;
  paint-order: stroke;
  font-style: italic;
  font-weight: 400;
}

.loads rect { fill: #ffd27d; stroke: #8a5a0c; stroke-width: 1.2 }
.loads text { fill: #33230a }
.closed rect { fill: var(--stop) }
.closed text { fill: var(--paper) }

.bridge circle { fill: white; stroke: #cc3327; stroke-width: 3.5 }
.bridge.strengthened circle { stroke: var(--proposal) }
.bridge text { fill: #1c1c1c }
.bridge .long { font-size: 10px }

/* The verge makes a road easy to hit, and lights up when it's picked. */
.road, .signs { cursor: pointer; outline: none }
.verge { fill: none; stroke: var(--chosen); stroke-width: 28; stroke-linecap: round; stroke-opacity: 0; transition: stroke-opacity 0.15s }
.road:hover .verge { stroke-opacity: 0.2 }
.road.highlighted .verge { stroke: light-dark(#8dbcf7, #2f62a3); stroke-opacity: 1 }
.road:focus-visible .verge { stroke: var(--chosen); stroke-opacity: 0.7 }
.highlighted .label { fill: var(--chosen); font-weight: 600 }
