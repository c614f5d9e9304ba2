h2 { display: flex; justify-content: space-between; align-items: baseline; }
h2 small { font: 600 0.85rem var(--font-sans); letter-spacing: 0; color: var(--highlight); }
p { margin: 0.3rem 0 0; color: var(--muted-foreground); }

.book {
  display: grid;
  grid-template-columns: repeat(auto-fill, minmax(14rem, 1fr));
  gap: clamp(0.3rem, 1dvh, 0.6rem);
  margin: 0;
  padding: 0;
  list-style: none;
}

li {
  display: grid;
  grid-template-columns: auto 1fr;
  column-gap: 0.7rem;
  margin: 0;
  padding: 0.2rem;
  border-radius: 0.6rem;
  border: 1px dashed var(--border);
}

li.seen { border-style: solid; background: var(--card); }

.plate { --moth: 2.9rem; grid-row: span 2; padding: 0.2rem 0.45rem; border-radius: 0.4rem; }
.seen .plate { background: #252b52; }
li:not(.seen) .plate { filter: brightness(0); opacity: 0.2; }

b { align-self: end; font: 600 1rem / 1.2 var(--font-heading); }
li small { color: var(--muted-foreground); }

@media (height < 47rem) {
  .book { gap: 0.3rem; }
  .plate { --moth: 2.3rem; }
}
