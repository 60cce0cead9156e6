header { grid-area: header; padding: 1.6rem 1.5rem 0; text-align: center; }
h1 { padding-bottom: 1rem; border-bottom: 3px double #e0c9a6; color: #a8365f; font-size: 1.45rem; }
h2 { font-size: 1.7rem; font-style: italic; font-weight: 500; }
