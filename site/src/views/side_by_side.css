.side-by-side { display: grid; grid-template-columns: minmax(0, 1fr); gap: 0.4rem; --background: transparent; --row-background: transparent; }
.side-by-side :global(table) { min-width: 0 !important; table-layout: auto; font-size: 0.8rem; }
.side-by-side :global(:is(th, td)) { min-width: 0; height: auto; padding: 0.25rem 0.15rem; white-space: nowrap; }
.side-by-side :global(th) { font-size: 0.68rem; }

.strip { display: grid; gap: 0.25rem; }
h3 { font: 500 1.1rem var(--font-heading); }
h3 small { margin-inline-start: 0.25rem; color: var(--muted-foreground); font: 0.78rem var(--font-sans); }

.track { position: relative; height: 0.9rem; border-radius: 2px; background: #ffffff14; }
.bar { position: absolute; inset-block: 0; min-width: 2px; border-radius: 2px; background: var(--strip, #d8cfd4); cursor: pointer; }
.bar.alone { opacity: 0.4; }
.bar.unfinished { mask: repeating-linear-gradient(120deg, #000 0 3px, #0005 3px 6px); }
.playhead { position: absolute; inset-block: -2px; width: 1px; background: white; pointer-events: none; }

/* High contrast paints over any background that isn't one of its own colors. */
@media (forced-colors: active) {
  .bar { background: CanvasText; }
  .playhead { background: Highlight; }
}

.stops { display: flex; flex-wrap: wrap; gap: 0.2rem; }
.stop { display: grid; align-content: start; justify-items: center; gap: 0; width: auto; min-width: 3.4rem; padding: 0.2rem 0.25rem; border: 1px solid var(--brass-line); border-radius: 6px; background: var(--panel); font-size: 0.75rem; line-height: 1.15; }
.stop:hover, .stop.now { border-color: var(--strip, #d8cfd4); }
.stop.unfinished { border-style: dashed; }
.stop :is(small, em) { color: var(--muted-foreground); font-size: 0.7rem; }
