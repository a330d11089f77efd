/* A badge has to match those in the room, so it keeps its color in high contrast. */
.pin { display: inline-block; flex: none; width: 0.85em; height: 0.85em; border-radius: 50%; background: var(--gold); forced-color-adjust: none; }
.blue { border-radius: 1px; background: var(--blue); transform: rotate(45deg) scale(0.85); }
