svg { width: 100%; height: auto; }
circle { fill: #faf5e7; stroke: #b98f58; stroke-width: 40; }
.sampler :global(.embroidery) { stroke-width: 6; }
