path { stroke-linecap: round; stroke-linejoin: round; }

.contacts { fill: none; stroke: #fff; stroke-width: 2.4; }
.seam-edge { fill: none; stroke: #8a5a12; stroke-width: 7; }
.seam { fill: none; stroke: var(--gold); stroke-width: 4.6; }

.spot { fill: transparent; cursor: pointer; outline: none; }
.overlap { fill: url(#stripes); stroke: #b3202f; stroke-width: 1.6; }
.spot:focus-visible { stroke: var(--ink); stroke-width: 3.5; }

.hovered, .protected, .scar { pointer-events: none; }
.hovered { fill: #ffffff30; stroke: #fff; stroke-width: 1.6; }
.protected { fill: #fff; stroke: #b3202f; stroke-width: 3; }

.outline { fill: var(--land); fill-opacity: 0.45; stroke: var(--land-edge); stroke-width: 1.6; stroke-dasharray: 3 4; }
.chip { fill: var(--land); stroke: var(--land-edge); opacity: 0; }

@media (prefers-reduced-motion: no-preference) {
  .chip { animation: fall 0.8s ease-in; }
  .protected { animation: blink 0.35s 3; }
}

@keyframes fall {
  from { opacity: 1; }
  to { transform: translateY(110px) rotate(70deg) scale(0.3); }
}

@keyframes blink { 50% { fill: #e5484d; } }
