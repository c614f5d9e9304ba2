.toolbar {
  display: flex;
  flex-wrap: wrap;
  justify-content: center;
  align-items: center;
  gap: 0.5rem;
}

button:not(.primary, .ghost) { border: 1px solid var(--border); }

button[aria-pressed="true"] {
  border-color: var(--highlight);
  box-shadow: 0 0 0 2px var(--highlight);
}

i { width: 0.8rem; height: 0.8rem; border-radius: 50%; background: var(--middling); }

@media (width < 68rem) {
  .toolbar { gap: 0.3rem; }
  .toolbar button:not(.icon) { padding-inline: 0.5rem; font-size: 0.82rem; }
}

@media (width < 30rem) {
  /* This leaves room for a toast below it. */
  .toolbar { scroll-margin-bottom: 6rem; }
  .toolbar button:not(.icon) :global(svg) { display: none; }
}

/* On a phone that's held sideways, they're beside the hoop, with room below for Rethread's menu. */
@media (width < 68rem) and (height < 32rem) and (aspect-ratio > 3 / 2) {
  .toolbar { grid-area: toolbar; align-content: start; padding-top: 0.75rem; }
  .toolbar button:not(.icon) { width: 100%; padding-inline: 0.25rem; }
  .toolbar button:not(.icon) :global(svg) { display: none; }
}
