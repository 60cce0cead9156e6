.gauges { display: grid; gap: 0.8rem; margin: 0; }
.gauges > div { display: grid; grid-template-columns: 1fr auto; gap: 0.25rem; align-items: baseline; }
dt { color: inherit; font-weight: 400; }
dd { margin: 0; font: 600 1.25rem var(--font-heading); font-variant-numeric: lining-nums tabular-nums; }

.bar { grid-column: 1 / -1; height: 0.55rem; border-radius: 1rem; background: #eee2cf; }
.bar span { display: block; height: 100%; border-radius: inherit; background: #bfa9b4; transition: width 0.2s linear; }
.yours .bar span { background: #f0b01e; }

.outcome { display: grid; gap: 0.5rem; }
.outcome :global(button) { min-height: 2.7rem; }

.hint { margin: 0; font-size: 0.9rem; text-align: center; text-wrap: balance; }

.verdict { padding-bottom: 0.5rem; text-align: center; }
.verdict h3 { font-size: 1.5rem; }
.verdict p { margin: 0.2rem 0 0; text-wrap: balance; }

.rings { display: inline-block; width: var(--rings-width, 5.5rem); }
.rings circle { fill: none; stroke: #e3d6c3; stroke-width: 3; }
.rings .won { stroke: #e3a312; stroke-width: 4.5; }

@media (max-width: 800px), (max-height: 560px) {
  .gauges { grid-template-columns: 1fr 1fr; }
  .gauges > div { grid-template-columns: 1fr; gap: 0.1rem; }
  dt { font-size: 0.8rem; }
  dd { font-size: 1.1rem; line-height: 1.2; }
  .bar { height: 0.4rem; }

  .outcome { grid-column: 1 / -1; grid-template-columns: repeat(auto-fit, minmax(8.4rem, 1fr)); gap: 0.4rem; }
  .outcome :global(button) { padding-inline: 0.3rem; font-size: 0.9rem; }
  .outcome .ghost { min-height: 2rem; }
  .verdict, .hint, .ghost { grid-column: 1 / -1; }
  .verdict { --rings-width: 3.4rem; display: flex; flex-wrap: wrap; justify-content: center; gap: 0 0.5rem; padding: 0; }
  .verdict h3 { font-size: 1.25rem; }
  .verdict p { width: 100%; font-size: 0.9rem; }
}
