header { grid-area: header; padding: 1.4rem 1.5rem 0; text-align: center; }
h1 { color: #a8365f; font-size: 1.45rem; }
nav { display: flex; justify-content: center; padding: 0.4rem 0; border-bottom: 3px double #e0c9a6; }
nav :global([aria-pressed="true"]:not(:hover)) { background: none; }

hgroup { display: grid; gap: 0.1rem; margin: 1rem 0 0; }
hgroup p { margin: 0; font-size: 0.75rem; letter-spacing: 0.14em; text-transform: uppercase; }
h2 { margin: 0; font-size: 1.8rem; font-style: italic; font-weight: 500; }

/* On a small screen, the wedding's name and the buttons share one row. */
@media (max-width: 800px), (max-height: 560px) {
  header { display: grid; grid-template-columns: 1fr auto; padding: 0.4rem 0.3rem 0.4rem 0.8rem; text-align: start; }
  h1 { font-size: 0.85rem; letter-spacing: 0; }
  nav { grid-area: 1 / 2 / 3; align-items: center; padding: 0; border: 0; }
  nav :global(button) { padding-inline: 0.5rem; }
  nav span { position: absolute; width: 1px; overflow: hidden; clip-path: inset(50%); }
  hgroup { display: flex; flex-wrap: wrap; align-items: baseline; gap: 0 0.5rem; margin: 0; }
  hgroup p { order: 1; font-size: 0.65rem; letter-spacing: 0.06em; }
  h2 { font-size: 1.15rem; }
}
