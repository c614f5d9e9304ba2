.units { display: flex; width: fit-content; margin: 0.1rem 0 0; }

button[aria-pressed="true"] { color: var(--highlight); box-shadow: inset 0 0 0 1px var(--highlight); }
