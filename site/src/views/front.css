/* A free plot is marked in washable pen. */
.mark { stroke: #7f9cc0; stroke-width: 2.4; stroke-linecap: round; }

text {
  font: italic 23px var(--font-heading);
  fill: #6683a8;
  text-anchor: middle;
  dominant-baseline: central;
}

.lamplight { fill: #fff3c4; opacity: 0.6; }
.showing-through { opacity: 0.85; }

.preview { opacity: 0.5; }

.carry {
  fill: none;
  stroke: var(--dark);
  stroke-width: 4;
  stroke-dasharray: 2 11;
  stroke-linecap: round;
}

@media (prefers-reduced-motion: no-preference) {
  .motif { animation: stitch-rows 0.45s steps(11); }
}

@keyframes stitch-rows {
  from { clip-path: inset(100% -5% -5%); }
  to { clip-path: inset(-5%); }
}
