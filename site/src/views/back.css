.reverse { stroke: var(--middling); stroke-width: 4; stroke-linecap: round; opacity: 0.26; }

.number circle { fill: var(--pale); stroke: var(--dark); stroke-width: 2; }

/* The turn of the hoop would show the figures backward. */
text { scale: -1 1; text-anchor: middle; dominant-baseline: central; }

.number text { font: 700 21px var(--font-sans); fill: #1a1420; }

/* Their rings would look like knots to choose. */
.faded { opacity: 0.35; }

.intruder circle { fill: none; stroke: #fff; stroke-width: 6; }
.intruder .halo { stroke: #0c0d24; stroke-width: 13; }

.intruder text {
  font: 700 34px var(--font-sans);
  fill: #fff;
  stroke: #0c0d24;
  stroke-width: 9;
  stroke-linejoin: round;
  paint-order: stroke;
}
