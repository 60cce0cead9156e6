.notebook { outline: none; }
h3 { font-size: 1.1rem; }
h3 small { margin-inline-start: 0.2rem; font: 0.8rem var(--font-sans); }
p { margin: 0.2rem 0 0; font-size: 0.9rem; }

ol { display: grid; margin: 0; padding: 0; list-style: none; }
li { display: grid; grid-template-columns: minmax(0, 1fr) auto; align-items: center; margin: 0; }

.entry {
  --portrait-height: 2.3rem;
  display: grid;
  grid-template-columns: 3.6rem 1fr auto;
  gap: 0.6rem;
  align-items: center;
  padding: 0.17rem 0.5rem 0.17rem 0.2rem;
  border-radius: 12px;
  line-height: 1.15;
  text-align: start;
}

.entry:hover:enabled { background: #f6e7d6; }
.entry:disabled { opacity: 1; }
.entry[aria-current] { box-shadow: inset 0 0 0 2px #a8365f; color: #a8365f; }
.worth { display: block; font: 600 1.05rem / 1.15 var(--font-heading); font-variant-numeric: lining-nums; }
.losses { color: var(--ink); font-size: 0.8rem; }
