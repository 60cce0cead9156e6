.help { width: min(38rem, 100vw - 1rem); max-width: none; background: var(--paper); }
h2 { margin-bottom: 0.7rem; font-size: 1.5rem; outline: none; }
h3 { margin: 1.1rem 0 0.3rem; font-size: 1.15rem; }
p, ul { margin: 0; }
ul { padding-inline-start: 1.2rem; }

.keys { display: grid; grid-template-columns: repeat(auto-fill, minmax(13rem, 1fr)); gap: 0 2rem; margin-bottom: 0.6rem; }

.steps { display: grid; gap: 0.45rem; margin: 0; padding-inline-start: 1.2rem; }
.steps li { margin: 0; }
.steps strong, .steps li::marker { color: #a8365f; }
