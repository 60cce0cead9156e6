.crag { stroke-linejoin: round; }
.lit.depth-0 { fill: #a37f6e; }
.shaded.depth-0 { fill: #82625f; }
.lit.depth-1 { fill: #876a6c; }
.shaded.depth-1 { fill: #6c5563; }
.lit.depth-2 { fill: #766278; }
.shaded.depth-2 { fill: #5f5170; }
.soil { fill: #7b5746; }
.turf { fill: #5d4138; }

.grass { fill: var(--land); stroke: var(--land-edge); stroke-width: 1.6; }
.field { fill: #fff; }
.shade-0 { opacity: 0.12; }
.shade-1 { opacity: 0.2; }
.shade-2 { opacity: 0.29; }
.flowers { stroke: #fffdf0; stroke-width: 2.2; stroke-linecap: round; opacity: 0.85; }
