p { display: flex; flex-wrap: wrap; column-gap: 0.6rem; margin: 0; font-size: 0.85rem; }
.rosette { display: inline-flex; align-items: center; gap: 0.2rem; color: var(--highlight); }
