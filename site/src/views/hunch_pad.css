.pad { display: grid; gap: 0.5rem; outline: none; }
.offer, header { display: flex; align-items: center; justify-content: space-between; gap: 0.25rem; }

/* A hunch is gray, dashed and slanted, and stays off the cards, so it can't pass for a told habit. */
.hunch { padding: 0.3rem 0.6rem 0.5rem; border: 1px dashed #ffffff55; border-radius: 4px; color: #cfc7cc; }
.title { margin-inline-end: auto; font-size: 0.8rem; }
.title :global(svg) { display: inline; width: 0.9em; height: 0.9em; }
p { display: flex; flex-wrap: wrap; gap: 0 0.8rem; font: italic 0.95rem var(--font-heading); }

form { display: grid; gap: 0.4rem; }
label > * { grid-column: auto; margin: 0; }
label { grid-template-columns: 7.75rem minmax(0, 1fr); align-items: center; font-size: 0.85rem; }
footer { justify-content: end; margin: 0; padding: 0; border: 0; }
