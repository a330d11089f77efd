.pin { display: inline-block; flex: none; width: 0.85em; height: 0.85em; border-radius: 50%; background: var(--gold); }
.blue { border-radius: 1px; background: var(--blue); transform: rotate(45deg) scale(0.85); }
