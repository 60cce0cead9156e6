header { grid-area: header; padding: 1.4rem 1.5rem 0; text-align: center; }
h1 { color: #a8365f; font-size: 1.45rem; }
nav { display: flex; justify-content: center; padding: 0.4rem 0; border-bottom: 3px double #e0c9a6; }

hgroup { display: grid; gap: 0.1rem; margin: 1rem 0 0; }
hgroup p { margin: 0; font-size: 0.75rem; letter-spacing: 0.14em; text-transform: uppercase; }
h2 { margin: 0; font-size: 1.8rem; font-style: italic; font-weight: 500; }
