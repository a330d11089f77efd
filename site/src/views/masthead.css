.masthead { display: flex; flex-wrap: wrap; align-items: center; gap: 0.25rem 1rem; padding-block: var(--masthead-padding); }
h1 { margin-inline-end: auto; font-size: var(--title-size); font-weight: 500; }
em { color: var(--brass); }

.outcomes { display: flex; gap: 0.35rem; }
.outcome { display: grid; place-items: center; width: 1.35rem; height: 1.35rem; border: 1px solid #d9bd8860; border-radius: 50%; font-size: 0.75rem; line-height: 1; }
.playing { border-color: var(--brass); color: var(--brass); }
.found { background: var(--brass); color: var(--panel); }
.missed { color: var(--stray); }
#score { font-size: 1.05rem; }
