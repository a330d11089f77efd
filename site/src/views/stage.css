/* The shape is that of the room and its walls, in meters. */
.stage { position: relative; aspect-ratio: 23 / 15; border-radius: 10px; overflow: hidden; box-shadow: 0 0 0 1px var(--brass-line), 0 18px 50px #0008; }
canvas { position: absolute; inset: 0; width: 100%; height: 100%; touch-action: manipulation; }
.pointing { cursor: pointer; }

/* The guests fade out as the tape loops, so that they don't seem to jump. */
#party { transition: opacity 0.35s; }
.looping { opacity: 0; }

@media (max-width: 600px) and (orientation: portrait) {
  .stage { aspect-ratio: 15 / 23; }
}
