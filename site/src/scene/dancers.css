path { stroke-linejoin: round; }

.dusk { fill: #a3aed6; mix-blend-mode: multiply; }
.unlit { fill: none; stroke: #ffe9b0; stroke-width: 1.5; stroke-dasharray: 1 4; stroke-linecap: round; }
.glow { fill: none; stroke: #ffc24d; stroke-linecap: round; }
.glow-0 { stroke-width: 44; opacity: 0.14; }
.glow-1 { stroke-width: 26; opacity: 0.26; }
.glow-2 { stroke: #ffdf8a; stroke-width: 9; opacity: 0.9; }
.ribbon { fill: none; stroke: #fff; stroke-width: 1; }

.dress-0 { --dress: #e5485f; }
.dress-1 { --dress: #3c6fe0; }
.dress-2 { --dress: #f2853a; }
.dress-3 { --dress: #8f55dd; }
.dress-4 { --dress: #2f9e62; }
.dress-5 { --dress: #2bb0d6; }
.figure { scale: 0.85; }
.wed { --dress: #fff; scale: 1.1; }

.skin-0 { --skin: #f3c9a2; --hair: #7a3f1d; }
.skin-1 { --skin: #a86b45; --hair: #241a1c; }
.skin-2 { --skin: #fbdcc2; --hair: #d9902f; }
.skin-3 { --skin: #7d4b31; --hair: #241a1c; }
.skin-4 { --skin: #dca677; --hair: #4a2f26; }

.dress { fill: var(--dress); stroke: var(--ink); stroke-width: 0.6; }
.head { fill: var(--skin); stroke: var(--ink); stroke-width: 0.5; }
.hair { fill: var(--hair); }
.crown { fill: var(--gold); stroke: #8a5a12; stroke-width: 0.5; }
.arms, .legs { fill: none; stroke: var(--skin); stroke-width: 1.6; stroke-linecap: round; }
.legs { stroke: var(--ink); }

@media (prefers-reduced-motion: no-preference) {
  .figure { animation: jig 0.89s ease-in-out infinite; }
  .dusk { animation: fade-in 1.2s; }
}

@keyframes jig {
  0%, 50%, 100% { transform: none; }
  25% { transform: translateY(-3px) rotate(-10deg); }
  75% { transform: translateY(-3px) rotate(10deg); }
}

@keyframes fade-in { from { opacity: 0; } }
