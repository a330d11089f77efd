.sidebar { gap: 0.3rem; animation: arrive 0.5s ease-out; }
.sidebar h2 { font-size: 1.4rem; }
.legend { display: flex; flex-wrap: wrap; gap: 0 0.8rem; margin-top: 0.2rem; font-size: 0.8rem; }

.marking { display: flex; align-items: center; gap: 0.2rem; color: var(--stray); font-size: 0.8rem; }
.marking.right { color: var(--brass); }

.beside { display: grid; grid-template-columns: minmax(0, 1fr); gap: 0.25rem; }
.beside label > * { grid-column: auto; margin: 0; }
.beside label { grid-template-columns: auto minmax(0, 1fr); align-items: center; gap: 0.5rem; }

.both-stops { padding-top: 0.25rem; border-top: 1px solid var(--brass-line); --strip: var(--chosen); }
.both-stops :global(.strip:first-of-type) { --strip: var(--stray); }

.comparison { padding-top: 0.25rem; border-top: 1px solid var(--brass-line); }
.shared :global(svg) { opacity: 0.5; }
header { display: flex; align-items: baseline; justify-content: space-between; }
h3 { font: 500 1.1rem var(--font-heading); }
h3 small { margin-inline-start: 0.25rem; color: var(--muted-foreground); font: 0.78rem var(--font-sans); }
.finding { color: var(--stray); font-size: 0.68rem; letter-spacing: 0.1em; text-transform: uppercase; }
.shared .finding { color: var(--muted-foreground); }

dl { display: grid; grid-template-columns: 1fr 1fr; gap: 0; margin: 0; line-height: 1.2; }
dl > div { display: flex; flex-direction: column; align-items: start; min-width: 0; }
dl > div:last-child { align-items: end; }
dd { margin: 0; white-space: nowrap; }
.figure { font-size: 0.88rem; font-weight: 600; }
.habit { color: var(--muted-foreground); font-size: 0.78rem; }
.stray { color: var(--stray); }
.chosen { color: var(--chosen); }

@keyframes arrive { from { opacity: 0; } }
