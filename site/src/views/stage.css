/* layout.css gives the room its size. */
.stage { position: relative; aspect-ratio: var(--room-shape); border-radius: 10px; overflow: hidden; box-shadow: 0 0 0 1px var(--brass-line), 0 18px 50px #0008; }
canvas { position: absolute; inset: 0; width: 100%; height: 100%; touch-action: manipulation; }
.pointing { cursor: pointer; }

/* The guests fade out as the tape loops, so that they don't seem to jump. */
#party { transition: opacity 0.35s; }
.looping { opacity: 0; }
