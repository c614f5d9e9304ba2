.census { display: flex; justify-content: space-between; margin: 0; }
.census div { display: flex; flex-direction: column-reverse; }
dd { margin: 0; font: 1.9rem / 1.1 var(--font-heading); color: var(--highlight); }
dt { color: var(--muted-foreground); font-weight: 400; }

.residents { --moth: 2.7rem; margin: 0; padding: 0; list-style: none; }
li { margin: 0; }

button {
  display: flex;
  align-items: center;
  gap: 0.7rem;
  width: 100%;
  padding: 0.35rem 0.5rem;
  border-radius: 0.5rem;
  text-align: start;
  outline-offset: -2px;
}

button:hover { background: var(--card); }

button[aria-pressed="true"] {
  background: var(--card);
  box-shadow: inset 0 0 0 1px var(--highlight);
}

.name { display: grid; flex: 1; }
b { font: 600 1rem var(--font-heading); }
small { color: var(--muted-foreground); }
.walls { display: inline-flex; gap: 3px; margin-inline-start: 0.5rem; }
i { width: 0.55rem; height: 0.55rem; border-radius: 50%; background: var(--middling); }
.area { font-variant-numeric: tabular-nums; }

.footnotes p { margin: 0.5rem 0.5rem 0; color: var(--muted-foreground); }
