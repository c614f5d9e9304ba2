ol { outline: none; }

li {
  display: grid;
  grid-template-columns: repeat(2, minmax(0, 8.5rem)) auto;
  align-items: center;
  gap: 0.5rem;
  margin: 0;
  padding: 0.6rem 0;
  border-top: 1px solid var(--border);
}

svg { width: 100%; height: auto; }
circle { stroke: #b98f58; stroke-width: 40; }
.threads circle { fill: #252b52; }

/* The threads are seen from behind, as on the hoop. At this size, they'd be too fine to make out. */
.threads { scale: -1 1; }
.threads :global(.thread) { stroke-width: 18; }
.threads :global(.twist) { stroke-width: 9; }
.threads :global(.knot) { stroke-width: 24; }

.choices { display: grid; justify-self: end; gap: 0.3rem; text-align: center; }
.choices button:not(.ghost) { border: 1px solid var(--border); }
b { font: 600 1rem var(--font-heading); }
