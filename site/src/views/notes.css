header { display: flex; justify-content: space-between; align-items: center; }

.restitch {
  display: grid;
  grid-template-columns: auto auto;
  gap: 0.5rem;
  padding: 0.75rem;
  border-radius: 0.7rem;
  background: var(--card);
}

.restitch p { grid-column: 1 / -1; margin: 0; }

.topic { min-height: 0; margin: 0; padding: 2px; overflow-y: auto; scrollbar-width: thin; }
