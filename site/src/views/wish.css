.wish {
  display: grid;
  gap: 0.4rem;
  margin-top: 0.5rem;
  padding: 0.6rem 0.7rem;
  border-radius: 0.7rem;
  background: var(--card);
  scroll-margin-top: 0.5rem;
}

h2 { margin: 0; font-size: 1.2rem; font-style: italic; font-weight: 500; }
p, ul, li { margin: 0; }

.heading { display: flex; flex-wrap: wrap; justify-content: space-between; align-items: baseline; }
.used { font-variant-numeric: tabular-nums; }

ul { padding: 0; list-style: none; }
li { display: flex; align-items: center; gap: 0.4rem; }
li small { display: block; line-height: 1.2; font-weight: 400; color: var(--muted-foreground); }
li b { flex: none; margin-inline-start: auto; font-weight: 400; color: var(--muted-foreground); }
.met, .met b { font-weight: 600; color: var(--highlight); }

.choices { display: flex; flex-wrap: wrap; gap: 0.3rem; }
.choices button { flex: auto; padding-inline: 0.45rem; border: 1px solid var(--border); }
