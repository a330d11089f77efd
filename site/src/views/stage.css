/* The shape is that of the room and its walls, in meters. */
.stage { position: relative; aspect-ratio: 23 / 15; border-radius: 10px; overflow: hidden; box-shadow: 0 0 0 1px var(--brass-line), 0 18px 50px #0008; }
canvas { position: absolute; inset: 0; width: 100%; height: 100%; touch-action: manipulation; }
.pointing { cursor: pointer; }

/* The guests fade out as the tape loops, so that they don't seem to jump. */
#party { transition: opacity 0.35s; }
.looping { opacity: 0; }

/* The room is never taller than the window, less the controls or the bar that stays in view. */
@media (max-width: 900px) {
  .stage { --room-height: calc(100svh - 4rem); justify-self: center; width: min(100%, var(--room-height) * 23 / 15); }
}

@media (max-width: 600px) {
  .stage { --room-height: calc(100svh - 9rem); }
}

@media (max-width: 600px) and (orientation: portrait) {
  .stage { aspect-ratio: 15 / 23; width: min(100%, var(--room-height) * 15 / 23); }
}
