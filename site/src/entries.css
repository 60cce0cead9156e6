.notebook { outline: none; }
h3 { font-size: 1.1rem; }
h3 small { margin-inline-start: 0.2rem; font: 0.8rem var(--font-sans); }
p { margin: 0.2rem 0 0; font-size: 0.9rem; }

ol { display: grid; clear: both; margin: 0; padding: 0; list-style: none; }
li { display: grid; grid-template-columns: minmax(0, 1fr) auto; align-items: center; margin: 0; }

.entry {
  --portrait-height: 2.3rem;
  display: grid;
  grid-template-columns: 3.6rem 1fr auto;
  gap: 0.6rem;
  align-items: center;
  padding: 0.17rem 0.5rem 0.17rem 0.2rem;
  border-radius: 12px;
  line-height: 1.15;
  text-align: start;
}

.entry:hover:enabled { background: #f6e7d6; }
.entry:disabled { opacity: 1; }
.entry[aria-current] { box-shadow: inset 0 0 0 2px #a8365f; color: #a8365f; }
.worth { display: block; font: 600 1.05rem / 1.15 var(--font-heading); font-variant-numeric: lining-nums; }
.losses { color: var(--ink); font-size: 0.8rem; }

.opener { display: none; flex-direction: column; gap: 0; padding: 0.1rem 0.4rem; font-size: 0.72rem; line-height: 1.2; }
.opener span { display: flex; align-items: center; gap: 0.2rem; font-size: 0.9rem; }

.sheet { background: var(--paper); }
.sheet h3 { margin-bottom: 0.8rem; font-size: 1.3rem; }
.sheet .entry { --portrait-height: 3rem; grid-template-columns: 4.6rem 1fr auto; }
.close { float: inline-end; }

@media (max-width: 800px), (max-height: 560px) {
  .in-panel { display: none; }
  .opener { display: flex; grid-area: 2 / 2; }
}
