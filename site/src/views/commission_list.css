li {
  position: relative;
  display: grid;
  grid-template-columns: 5.5rem minmax(0, 1fr);
  align-items: center;
  gap: 0.8rem;
  margin: 0;
  padding: 0.4rem;
  border-top: 1px solid var(--border);
}

li:hover { background: var(--muted); }
h3 { margin: 0; }
.parts { margin: 0; color: var(--muted-foreground); }
.parts span { display: inline-block; }
h3 button { font: 600 1.1rem var(--font-heading); color: var(--highlight); }

/* The whole row can be pressed. */
h3 button::after { content: ""; position: absolute; inset: 0; }
