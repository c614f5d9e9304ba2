.toolbar { display: flex; flex-wrap: wrap; justify-content: center; align-items: center; gap: 0.5rem; }
