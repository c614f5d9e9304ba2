.plots {
  position: absolute;
  /* The plots take up the middle 880 of the hoop's 1120 units. */
  inset: calc(100% * 120 / 1120);
  display: grid;
  grid-template: repeat(8, minmax(0, 1fr)) / repeat(8, minmax(0, 1fr));
}

button {
  min-width: 0;
  min-height: 0;
  padding: 0;
  border-radius: 12%;
  cursor: pointer;
  touch-action: manipulation;
}

button.taken, button[aria-disabled="true"], .unpicking button { cursor: default; }
.unpicking button.taken { cursor: pointer; border: 1px dashed #a63a2b66; }

@media (hover: hover) {
  .unpicking button.taken:hover { background: #faf5e7b0; border-color: #a63a2b; }
}
