.stand { margin-top: 2.5%; perspective: 2400px; }

.hoop {
  --turn: 0s;
  position: relative;
  aspect-ratio: 1;
  transform-style: preserve-3d;
  transition: transform var(--turn) ease-in-out;
}

.hoop.turned { transform: rotateY(180deg); }

@media (prefers-reduced-motion: no-preference) {
  .hoop { --turn: 0.8s; }
}

/* The faces change over when the hoop is edge on. */
.face {
  position: absolute;
  inset: 0;
  border-radius: 50%;
  box-shadow: 0 1.1rem 1.8rem -0.7rem #1d0f0266;
  transition: visibility 0s calc(var(--turn) / 2);
}

.back, .turned .front { visibility: hidden; }
.turned .back { visibility: visible; }

.remark {
  display: grid;
  place-items: center;
  min-height: 3rem;
  margin: 0.25rem 0;
  font: italic 1.08rem / 1.3 var(--font-heading);
  text-align: center;
}

@media (width < 30rem) {
  .remark { font-size: 0.98rem; }
}
