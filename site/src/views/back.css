.reverse { stroke: var(--middling); stroke-width: 4; stroke-linecap: round; opacity: 0.26; }

.number circle { fill: var(--pale); stroke: var(--dark); stroke-width: 2; }

/* The turn of the hoop would show the figures backward. */
.number text {
  scale: -1 1;
  font: 700 21px var(--font-sans);
  fill: #1a1420;
  text-anchor: middle;
  dominant-baseline: central;
}
