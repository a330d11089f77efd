.guide { display: grid; gap: 0.9rem; }
h2 { font: 500 1.6rem var(--font-heading); outline: none; }
ul { margin: 0; padding: 0; list-style: none; }
strong { color: var(--brass); }
