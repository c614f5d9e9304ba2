.toolbar { display: flex; flex-wrap: wrap; justify-content: center; align-items: center; gap: 0.5rem; }

button[aria-pressed="true"] { border-color: var(--highlight); box-shadow: 0 0 0 2px var(--highlight); }
