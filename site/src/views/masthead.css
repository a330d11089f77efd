.masthead { display: flex; flex-wrap: wrap; align-items: center; gap: 0.25rem 1rem; padding-block: 1rem; }
h1 { margin-inline-end: auto; font-size: 1.8rem; font-weight: 500; }
em { color: var(--brass); }

.outcomes { display: flex; gap: 0.35rem; }
.outcome { display: grid; place-items: center; width: 1.35rem; height: 1.35rem; border: 1px solid #d9bd8860; border-radius: 50%; font-size: 0.75rem; line-height: 1; }
.playing { border-color: var(--brass); color: var(--brass); }
.found { background: var(--brass); color: var(--panel); }
.missed { color: var(--stray); }
#score { font-size: 1.05rem; }

@media (max-width: 900px), (max-height: 500px) {
  .masthead { padding-block: 0.6rem; }
  h1 { font-size: 1.4rem; }
}

@media (max-width: 600px), (max-height: 500px) {
  h1 { width: 100%; }
  #score { margin-inline-end: auto; }
}

/* The room leaves space for the title's line and one more, even in a wide font. */
@media (max-width: 600px) {
  h1 { font-size: min(1.4rem, (100vw - 1.5rem) / 17.5); line-height: 1.57rem; }
}

@media (max-width: 400px), (min-width: 601px) and (max-height: 500px) {
  .masthead { column-gap: 0.5rem; }
  .masthead > :global(button) { padding-inline: 0.25rem; font-size: 0.85rem; }
}

@media (min-width: 601px) and (max-height: 500px) {
  h1 { font-size: 1.2rem; }
}
