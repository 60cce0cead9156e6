.stage {
  position: relative;
  display: grid;
  grid-template: 5rem minmax(0, 1fr) auto / minmax(0, 1fr);
  overflow: hidden;
  user-select: none;
}

/* The drawing runs on under whatever is above and below it. */
.realms { position: relative; width: 100%; height: 100%; overflow: visible; touch-action: none; }
.realms.steerable { cursor: grab; }
.realms.dragging { cursor: grabbing; }

/* Its row has a fixed height, so that a longer message doesn't move the realms. */
.herald { z-index: 1; align-self: start; justify-self: center; padding: 1rem 1rem 0; pointer-events: none; }

.herald p {
  max-width: 42rem;
  margin: 0;
  padding: 0.6rem 1.2rem;
  border-radius: 1.3rem;
  background: #fffaf0e8;
  box-shadow: 0 2px 12px #3d2f4522;
  text-align: center;
  text-wrap: balance;
}

.herald strong, .finding { display: block; font-weight: 600; }
.refused strong { color: #b3202f; }

.helm {
  position: relative;
  display: flex;
  gap: 0.25rem;
  justify-self: center;
  max-width: 100%;
  margin-bottom: 1rem;
  padding: 0.3rem;
  border-radius: 2rem;
  background: var(--paper);
  box-shadow: 0 4px 18px #3d2f4533;
}

.helm button { flex-shrink: 1; min-width: 0; min-height: 2.6rem; border: 0; border-radius: 2rem; background: none; box-shadow: none; }
.helm button:hover:enabled { background: #f6e7d6; }

@media (max-width: 800px), (max-height: 560px) {
  .stage { grid-template-rows: 3.6rem minmax(0, 1fr) auto; }
  .herald { padding: 0.4rem 0.5rem 0; }
  .herald p { padding: 0.35rem 0.7rem; border-radius: 0.9rem; font-size: 0.85rem; line-height: 1.3; }
}

/* The helm's five buttons need more room than the rest of the large layout. */
@media (max-width: 1000px), (max-height: 560px) {
  .helm { gap: 0; margin-bottom: 0.4rem; padding: 0.1rem 0.4rem; }
  .helm button { flex-direction: column; gap: 0; padding: 0.2rem 0.45rem; font-size: 0.72rem; white-space: normal; }
}
