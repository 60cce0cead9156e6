.panel { display: flex; flex-direction: column; gap: 0.9rem; min-height: 0; padding: 1rem 1.5rem; overflow-y: auto; }
p { margin: 0; }

.families { display: grid; gap: 0.6rem; }

.family {
  display: grid;
  grid-template: auto auto / 1fr auto;
  align-items: center;
  padding: 0.7rem 0.9rem;
  border-radius: var(--radius);
  background: color-mix(in srgb, var(--land) 22%, var(--paper));
}

.family h3 { font-size: 1.2rem; color: color-mix(in srgb, var(--land-edge) 75%, black); }
.family p { font-size: 0.9rem; }
.tokens { display: flex; grid-area: 1 / 2 / 3; }
.token { width: 1.6rem; fill: var(--land); stroke: var(--land-edge); stroke-width: 2.5; transition: fill 0.3s; }
.token.spent { fill: transparent; stroke-dasharray: 5 5; }

.primer { margin-top: auto; padding-top: 1rem; border-top: 3px double #e0c9a6; font-size: 0.9rem; }

@media (max-height: 720px) { .primer { display: none; } }

@media (max-width: 800px), (max-height: 560px) {
  .panel { display: grid; grid-template-columns: minmax(0, 1fr) auto; align-content: start; gap: 0.6rem; padding: 0.6rem 0.8rem 0.8rem; }
  .families { grid-column: 1 / -1; grid-template-columns: 1fr 1fr; }
  .family { display: flex; flex-wrap: wrap; justify-content: space-between; padding: 0.35rem 0.5rem; }
  .family h3 { font-size: 0.95rem; }
  .family p { order: 1; width: 100%; font-size: 0.8rem; }
  .token { width: 0.8rem; }
  .primer { display: none; }
}
