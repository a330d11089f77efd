.crowd { --side: var(--gold); padding: 0.7rem 0.6rem 0.8rem 1rem; border: 1px solid color-mix(in srgb, var(--side) 35%, transparent); border-radius: 10px; background: color-mix(in srgb, var(--side) 7%, var(--panel)); }
.crowd.blue { --side: var(--blue); }
header, .stakes { display: flex; align-items: center; justify-content: space-between; gap: 0.5rem; }
.stakes { min-height: 2.25rem; }
.clean-sheet { justify-self: end; }
h3 { display: flex; align-items: center; gap: 0.5rem; font: 500 1.25rem var(--font-heading); }
ul { margin: 0.35rem 0 0; padding-inline-start: 1.3rem; }
li { margin: 0; line-height: 1.6; }
li::marker { color: var(--side); }
.unknown { color: var(--muted-foreground); font-style: italic; list-style-type: "?  "; }
