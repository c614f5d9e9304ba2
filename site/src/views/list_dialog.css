header { display: flex; justify-content: space-between; align-items: center; }
h2 { margin: 0; font-size: 1.45rem; font-style: italic; font-weight: 500; outline: none; }
.listing > :global(p) { margin: 0.5rem 0; color: var(--muted-foreground); }
.listing > :global(ol) { margin: 0; padding: 0; list-style: none; }
