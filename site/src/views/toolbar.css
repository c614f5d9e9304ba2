.toolbar {
  display: flex;
  flex-wrap: wrap;
  justify-content: center;
  align-items: center;
  gap: 0.5rem;
}

button:not(.primary, .ghost) { border: 1px solid var(--border); }

button[aria-pressed="true"] {
  border-color: var(--highlight);
  box-shadow: 0 0 0 2px var(--highlight);
}

i { width: 0.8rem; height: 0.8rem; border-radius: 50%; background: var(--middling); }

@media (width < 68rem) {
  .toolbar { gap: 0.3rem; }
  .toolbar button:not(.icon) { padding-inline: 0.5rem; font-size: 0.82rem; }
}

@media (width < 30rem) {
  /* This leaves room for a toast below it. */
  .toolbar { scroll-margin-bottom: 6rem; }
  .toolbar button:not(.icon) :global(svg) { display: none; }
}
