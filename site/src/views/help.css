.help { display: grid; gap: 0.75rem; }
.help > * { margin: 0; }
h2 { font-size: 1.6rem; font-style: italic; font-weight: 500; outline: none; }
h3 { font-size: 1.1rem; }
button { justify-self: end; }
