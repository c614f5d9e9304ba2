.wish {
  display: grid;
  gap: 0.4rem;
  margin-top: 0.5rem;
  padding: 0.6rem 0.7rem;
  border-radius: 0.7rem;
  background: var(--card);
  scroll-margin-top: 0.5rem;
}

h2 { margin: 0; font-size: 1.2rem; font-style: italic; font-weight: 500; }

.choices { display: flex; flex-wrap: wrap; gap: 0.3rem; }
.choices button { flex: auto; padding-inline: 0.45rem; border: 1px solid var(--border); }
