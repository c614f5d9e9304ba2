p { margin: 0 0 0.5rem; color: var(--muted-foreground); }

.entry { --swatch: 1.7rem; display: flex; align-items: center; gap: 0.6rem; }

b {
  display: grid;
  place-items: center;
  width: 1.4rem;
  height: 1.4rem;
  border-radius: 50%;
  font-size: 0.72rem;
  color: #1a1420;
  background: var(--pale);
}

/* The grip isn't forced, so it would keep the night's pale color on a light theme's white. */
@media (forced-colors: active) {
  .order :global(.sortable-handle) { color: CanvasText; }
}
