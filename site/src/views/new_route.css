polyline { fill: none; stroke-linecap: round; stroke-linejoin: round; }
.casing { stroke: var(--dark); stroke-width: 24; }
.route { stroke: #fff; stroke-width: 12; }

circle { fill: var(--dark); stroke: var(--pale); stroke-width: 7; }
.chosen circle { fill: #fff; stroke: var(--middling); }

/* The turn of the hoop would show the figures backward. */
text { scale: -1 1; text-anchor: middle; dominant-baseline: central; }

.stop text { font: 700 36px var(--font-sans); fill: #fff; }
.chosen text { fill: #1a1420; }

/* This is the same grid as the front's plots. */
.knots {
  position: absolute;
  inset: calc(100% * 120 / 1120);
  display: grid;
  grid-template: repeat(8, minmax(0, 1fr)) / repeat(8, minmax(0, 1fr));
}

button {
  min-width: 0;
  min-height: 0;
  padding: 0;
  border-radius: 30%;
  cursor: pointer;
  touch-action: manipulation;
}

button[aria-pressed="true"] { cursor: default; background: none; }
