.controls { display: flex; align-items: center; gap: 0.75rem; }
input { flex: 1; min-width: 0; }
.clock { min-width: 2.2em; font-variant-numeric: tabular-nums; color: var(--muted-foreground); }
.segmented { flex: none; }
