.errands { display: flex; flex-wrap: wrap; margin: 0.5rem -0.45rem 0; }
button { padding-inline: 0.45rem; }
