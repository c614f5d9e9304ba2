.errands { display: flex; flex-wrap: wrap; margin: 0.5rem -0.45rem 0; }
.errands button { padding-inline: 0.45rem; }

@media (width < 30rem) {
  .errands > button :global(svg) { display: none; }
  .errands { justify-content: space-between; }
  .errands > button { padding-inline: 0.25rem; font-size: 0.78rem; }
}

.uncopied { display: grid; gap: 0.75rem; }
.uncopied button { justify-self: end; }
