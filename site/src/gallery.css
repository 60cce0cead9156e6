.gallery { width: min(56rem, 100vw - 1rem); max-width: none; background: var(--paper); }

header { display: flex; align-items: center; justify-content: start; gap: 0.4rem; }
h2 { flex: none; margin: 0; font-size: 1.5rem; }
.close { margin-inline-start: auto; }

ul { display: grid; grid-template-columns: repeat(auto-fill, minmax(max(9rem, 22%), 1fr)); gap: 0.6rem; margin: 0; padding: 0; list-style: none; }
li { margin: 0; }

a { --rings-width: 2.6rem; display: grid; gap: 0.2rem; padding: 0.4rem; border-radius: 14px; color: inherit; text-align: center; text-decoration: none; }
a:hover { background: #f6e7d6; }
a[aria-current] { box-shadow: inset 0 0 0 2px #a8365f; }
strong { font: italic 500 1.05rem var(--font-heading); }
.result { display: flex; align-items: center; justify-content: center; gap: 0.4rem; font-size: 0.85rem; }

@media (max-width: 560px) { strong { font-size: 0.9rem; } }

.portrait { width: 100%; height: var(--portrait-height, 7.5rem); border-radius: var(--radius); background: linear-gradient(#a9d4f0, #fbe6dc); }
.portrait.wed { background: linear-gradient(#16173f, #45357e 60%, #b5658a); }
.home, .visitor { fill: var(--land); stroke: var(--land-edge); stroke-width: 4; }
.joined { fill: none; stroke: var(--gold); stroke-width: 12; stroke-linecap: round; }
