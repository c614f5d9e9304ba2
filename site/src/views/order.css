p { margin: 0 0 0.5rem; color: var(--muted-foreground); }

.entry { --swatch: 1.7rem; display: flex; align-items: center; gap: 0.6rem; }

b {
  display: grid;
  place-items: center;
  width: 1.4rem;
  height: 1.4rem;
  border-radius: 50%;
  font-size: 0.72rem;
  color: #1a1420;
  background: var(--pale);
}
