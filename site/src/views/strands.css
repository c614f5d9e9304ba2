polyline, .tangle { fill: none; stroke-linecap: round; stroke-linejoin: round; }

.shadow { stroke: #080a1c66; stroke-width: 9; translate: 0 3px; }
.thread { stroke: var(--middling); stroke-width: 6.5; }
.twist { stroke: var(--pale); stroke-width: 3.2; }
.knot { fill: var(--middling); stroke: var(--pale); stroke-width: 2.5; }
.tangle { stroke: #efe6cf; stroke-width: 1.6; opacity: 0.8; }

@media (prefers-reduced-motion: no-preference) {
  .glowworm { stroke: #fff7c9; stroke-width: 11; stroke-dasharray: 0 2; animation: walk linear infinite; }
}

@keyframes walk {
  to { stroke-dashoffset: -1; }
}
