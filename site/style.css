@import "stet/look";

@palette { color: #a8365f; gray: warm }

:root {
  --font-size: 15px;
  --font-heading: "Iowan Old Style", "Palatino Linotype", Palatino, Georgia, "Liberation Serif", serif;
  --radius: 10px;
  --paper: #fffaf0;
  --ink: #3d2f45;
  --gold: #ffc93c;
}

/* Each family's colors, for its land and for whatever on the page speaks of it. */
.home { --land: #79bd5b; --land-edge: #3f7a3a; --banner: #c9425b; --leaves: #2f7d45; --fruit: #ff6b5e; }
.visitor { --land: #b195e6; --land-edge: #654aa6; --banner: #3358b8; --leaves: #5b3f9e; --fruit: #ffc4e6; }

main {
  display: grid;
  grid-template: "header stage" auto "panel stage" 1fr / 22rem minmax(0, 1fr);
  height: 100dvh;
  background: var(--paper);
  color: var(--ink);
}

.stage { grid-area: stage; }
.panel { grid-area: panel; background: var(--paper); }

h1, h2, h3 { margin: 0; font-family: var(--font-heading); }

@media (max-height: 560px) {
  main { grid-template-columns: 19rem minmax(0, 1fr); }
}

/* In a window that's too short for both the sky and some of the panel, the page scrolls. */
@media (max-width: 800px) and (min-height: 561px), (max-width: 560px) {
  main {
    grid-template: "header" auto "stage" minmax(19rem, 1fr) "panel" minmax(6rem, auto) / minmax(0, 1fr);
  }
}
