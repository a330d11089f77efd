/* The shape is that of the room and its walls, in meters. */
.stage { position: relative; aspect-ratio: 23 / 15; border-radius: 10px; overflow: hidden; box-shadow: 0 0 0 1px var(--brass-line), 0 18px 50px #0008; }
canvas { position: absolute; inset: 0; width: 100%; height: 100%; touch-action: manipulation; }
.pointing { cursor: pointer; }

/* The guests fade out as the tape loops, so that they don't seem to jump. */
#party { transition: opacity 0.35s; }
.looping { opacity: 0; }

/* In one column, the room leaves the first screen space for the controls, the bar and the tabs. */
@media (max-width: 600px), (max-width: 900px) and (min-height: 501px) {
  .stage { --room-height: calc(100svh - 14.5rem - 4 * var(--touch-extra)); justify-self: center; width: min(100%, var(--room-height) * 23 / 15); scroll-margin-top: 6rem; }
}

/* Where that would make the room too small to watch, it leaves space only for the bar. */
@media (max-width: 600px) {
  .stage { --room-height: max(100svh - 17.5rem - 4 * var(--touch-extra), min(100svh - 9rem, 21rem)); }
}

@media (max-width: 600px) and (orientation: portrait) {
  .stage { aspect-ratio: 15 / 23; width: min(100%, var(--room-height) * 15 / 23); }
}
