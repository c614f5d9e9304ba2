#netting rect { fill: #a0467d55; }
#netting path { stroke: #ffd9b033; stroke-width: 1.2; }
#stripes rect { fill: #03030a; }
#stripes path { stroke: #70738c; stroke-width: 5; }
#dots rect { fill: #4fd1c544; }
#dots path { stroke: #c4fff4cc; stroke-width: 4.5; stroke-linecap: round; }

.home { fill: url(#netting); }
.home.picked { fill: #ffe7b0cc; }
.vacant { fill: url(#dots); }
.dark-space { fill: url(#stripes); }
.darkness { mask: url(#around-islands); opacity: 0.8; }
.rope { stroke: #ffeec499; stroke-width: 1.5; stroke-dasharray: 4 3; }
.bed { fill: #e9a95c; stroke: #ffeec4; stroke-width: 2; stroke-dasharray: 6 3; }

.resident { position: absolute; translate: -50% -50%; }

.resident::before {
  content: "";
  position: absolute;
  inset: -45% -30%;
  background: radial-gradient(closest-side, #ffb85c66, transparent);
}

.waiting::before { content: none; }
.flutter { filter: drop-shadow(0 1px 1.5px #0a0820cc); }

@media (prefers-reduced-motion: no-preference) {
  .settling .resident {
    transition: left 0.9s, top 0.9s, width 0.9s;
    animation: arrive 1.5s ease-out calc(0.4s + var(--turn-taken) * 0.13s) backwards;
  }

  .settling .flutter {
    animation:
      flap 0.16s calc(0.4s + var(--turn-taken) * 0.13s) 9,
      stir calc(4s + var(--turn-taken) * 0.37s) 4s infinite;
  }
}

@keyframes arrive {
  from { transform: translate(-4rem, 9rem) rotate(50deg) scale(2); opacity: 0; }
  45% { transform: translate(1.5rem, 3rem) rotate(-25deg) scale(1.5); opacity: 1; }
}

@keyframes flap {
  50% { scale: 0.45 1; }
}

@keyframes stir {
  80%, 90% { scale: 1 1; }
  85%, 95% { scale: 0.7 1; }
}
