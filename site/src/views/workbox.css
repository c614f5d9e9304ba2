.workbox {
  display: grid;
  gap: clamp(0.5rem, 2.2dvh, 1.4rem);
  margin: 0;
  padding: 0;
  list-style: none;
}

.skein { display: grid; grid-template-columns: 1fr 1fr; gap: 0.35rem 0.4rem; margin: 0; }

.tag { grid-column: 1 / -1; display: flex; justify-content: space-between; align-items: baseline; }
h2 { margin: 0; font-size: 1rem; font-weight: 600; letter-spacing: 0; }
small { font-size: 0.75rem; color: var(--muted-foreground); font-variant-numeric: tabular-nums; }
b { color: var(--foreground); font-weight: 600; }

.bobbin { grid-column: 1 / -1; height: 0.55rem; border-radius: 1rem; background: var(--border); }

.floss {
  height: 100%;
  border-radius: inherit;
  background:
    linear-gradient(#fff5, transparent 45%, #0003),
    repeating-linear-gradient(115deg, var(--middling) 0 4px, var(--dark) 5px, var(--middling) 6px);
  transition: width 0.45s;
}

button {
  display: flex;
  justify-content: start;
  align-items: center;
  gap: 0.5rem;
  padding: 0.2rem;
  border: 1px solid var(--border);
  border-radius: 0.6rem;
  background: var(--card);
}

button:hover { border-color: var(--middling); }

button[aria-pressed="true"] {
  border-color: var(--middling);
  box-shadow: 0 0 0 2px var(--middling);
  font-weight: 700;
}

/* A commission's wish takes the room of the motifs, which can't be stitched there. */
@media (width >= 68rem) {
  button:disabled { display: none; }
}

@media (height < 50rem) {
  .workbox { gap: 0.5rem; }
  .skein { row-gap: 0.25rem; }
  button { --swatch: 2.1rem; }
}

@media (width < 68rem) {
  .workbox { grid-template-columns: repeat(auto-fit, minmax(3.25rem, 1fr)); gap: 0.4rem; }
  .skein { container-type: inline-size; grid-template-columns: minmax(0, 1fr); align-content: start; }
  .tag { order: 2; flex-direction: column; align-items: center; text-align: center; }
  .bobbin { order: 1; }
  h2 { display: none; }
  small { line-height: 1.25; }
  small > * { display: block; }
  button { --swatch: 2.3rem; flex-direction: column; gap: 0; font-size: 0.75rem; }
}

/* A phone's column is too narrow for a length and its word on one line. */
@container (width < 6rem) {
  .length { display: block; }
}
