.convoy { stroke: #33230a; stroke-width: 0.8; pointer-events: none }
.cab { fill: #2f9460 }
.logs { fill: #a9642f }
