.sky {
  position: absolute;
  inset: 0;
  width: 100%;
  height: 100%;
  background: linear-gradient(#7db9e8, #b5dcf2 45%, #fbe6dc 85%, #fbd5c4);
}

.cloud { fill: #fff; opacity: 0.5; transition: opacity 1.2s; }

.evening { opacity: 0; transition: opacity 1.2s; }
.is-evening .evening { opacity: 1; }
.is-evening .cloud { opacity: 0.1; }
.star { fill: #fff6dd; }

/* Each ring is a dotted circle, whose dots are the sparks. */
.firework { fill: none; stroke-width: 4.5; stroke-dasharray: 0 1; stroke-linecap: round; }

@media (prefers-reduced-motion: no-preference) {
  .firework { animation: burst 2.64s ease-out infinite; }
}

@keyframes burst {
  0% { opacity: 1; transform: scale(0); }
  35% { opacity: 1; transform: scale(1); }
  65%, 100% { opacity: 0; transform: translateY(18px) scale(1.12); }
}
