.papers { display: grid; grid-template-columns: minmax(0, 1fr); gap: 0.5rem; }
.papers :global([role=tablist]) { margin: 0; }
.papers :global([role=tab]) { position: relative; flex: 1; justify-content: center; }
.label::after { content: ""; position: absolute; inset: 0; }
.papers :global([role=tabpanel]) { margin: 0; padding: 0; }
