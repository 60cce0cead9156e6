.trace { fill: none; stroke-linecap: round; stroke-linejoin: round; pointer-events: none; }
.tape { stroke: #fff; stroke-width: 6; opacity: 0.8; }
.dots { stroke: var(--banner); stroke-width: 3.6; stroke-dasharray: 0 6; }
.heart { fill: var(--banner); stroke: #fff; stroke-width: 1.6; }
