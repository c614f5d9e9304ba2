polyline, .tangle { fill: none; stroke-linecap: round; stroke-linejoin: round; }

.shadow { stroke: #0c0d24aa; stroke-width: 11; translate: 0 1.5px; }
.thread { stroke: var(--middling); stroke-width: 6.5; }
.twist { stroke: var(--pale); stroke-width: 3.2; }
.knot { fill: var(--middling); stroke: var(--pale); stroke-width: 2.5; }
.tangle { stroke: #efe6cf; stroke-width: 1.4; opacity: 0.6; }
.bold { stroke-width: 12; }
.faded { opacity: 0.4; }

@media (prefers-reduced-motion: no-preference) {
  .glowworm {
    stroke: #fff7c9;
    stroke-width: 11;
    stroke-dasharray: 0 2;
    animation: walk linear infinite;
  }
}

@keyframes walk {
  to { stroke-dashoffset: -1; }
}
