.report { display: grid; grid-template-columns: minmax(0, 1fr); gap: 0.75rem; max-width: 42rem; margin: 2.5rem auto 0; padding: clamp(1rem, 4vw, 2.75rem); border: 4px double #d9bd8870; border-radius: 14px; background: var(--panel); text-align: center; }
.report > :global(svg) { justify-self: center; width: 3rem; height: 3rem; color: var(--brass); stroke-width: 1.2; }
h2 { font: italic 500 clamp(2rem, 7vw, 3.2rem) / 1.1 var(--font-heading); outline: none; }
#total { font-size: 1.1rem; }
#rosettes { margin-bottom: 0.75rem; }
.report { --background: var(--panel); --row-background: var(--panel); }
.report :global(table) { min-width: 0 !important; table-layout: auto; }
.report :global(:is(th, td)) { min-width: 0; }
.row { justify-content: center; margin-top: 1rem; }
