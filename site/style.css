@import "stet/look";

@palette { color: #e6c98f; gray: warm }

:root {
  --font-heading: "Iowan Old Style", "Palatino Linotype", Palatino, Georgia, serif;
  --gold: #ffb020;
  --blue: #2f9bff;
  --stray: #ff5c8a;
  --chosen: #7dffc4;
  --brass: #d9bd88;
  --brass-line: #d9bd8838;
  --panel: #281a23;
  --touch-extra: 0rem;
}

/* On a touch screen, the look makes each row of controls this much taller. */
@media (pointer: coarse) {
  :root { --touch-extra: 0.7rem; }
}

body { min-height: 100dvh; background: radial-gradient(120% 80% at 35% 0%, #2e1a27, #150e13) fixed #150e13; }
h1, h2, h3, p { margin: 0; }
dialog { border-color: var(--brass-line); background: var(--panel); }

/* The page is no wider than lets the whole room and its controls fit the window's height. */
.hotel { background: none; max-width: max(58rem, (100dvh - 14rem) * 23 / 15 + 27rem); margin-inline: auto; padding: 0 1.5rem 1.5rem; }

.floor-plan { display: grid; grid-template-columns: minmax(0, 1fr) 22.5rem; gap: 1.5rem; align-items: start; }
.screening, .projector { display: grid; grid-template-columns: minmax(0, 1fr); gap: 0.75rem; }

/* The room stays in view while a long page beside it is scrolled. */
@media (min-width: 901px) and (min-height: 501px) {
  .screening { position: sticky; top: 0.5rem; }
}

.sidebar { display: grid; gap: 0.85rem; font-size: 0.95rem; }
.sidebar h2 { font: 500 1.9rem / 1.15 var(--font-heading); }
.eyebrow { color: var(--brass); font-size: 0.75rem; letter-spacing: 0.12em; text-transform: uppercase; }
.stars { color: var(--brass); letter-spacing: 0.08em; white-space: nowrap; }

.action-bar { display: flex; flex-wrap: wrap; align-items: center; gap: 0.25rem; min-height: 4rem; padding: 0.5rem 0.75rem; border: 1px solid var(--brass-line); border-radius: 10px; background: var(--panel); }
.action-bar p { flex: 1; min-width: 9rem; padding-inline: 0.5rem; line-height: 1.25; outline: none; }
.action-bar strong { display: block; font: 500 1.2rem var(--font-heading); }
.action-bar .buttons { display: flex; gap: 0.5rem; }

@media (max-width: 600px) {
  .action-bar { position: sticky; bottom: 0.25rem; }
}

@media (max-width: 600px), (max-height: 500px) {
  .action-bar p { padding-inline: 0.2rem; }
  .action-bar small { font-size: 0.78rem; }
  .action-bar .buttons { width: 100%; }
  .action-bar .buttons button { flex: 1; padding-inline: 0.3rem; font-size: 0.9rem; }
}

@media (max-width: 900px) {
  .hotel { padding-inline: 0.75rem; }
  .floor-plan { grid-template-columns: minmax(0, 1fr); gap: 0.25rem; }
  .screening, .projector { gap: 0.5rem; }
}

/* On a phone that's held sideways, the room and its controls stay put, and the rest scrolls by. */
@media (min-width: 601px) and (max-height: 500px) {
  .hotel:has(.projector) { --room-width: min((100svh - 3.5rem - var(--touch-extra)) * 23 / 15, 100vw - 20.5rem); max-width: none; padding-inline: calc(var(--room-width) + 1.25rem) 0.75rem; }
  .projector { position: fixed; top: 0.5rem; left: 0.5rem; width: var(--room-width); gap: 0.5rem; }
  .floor-plan { grid-template-columns: minmax(0, 1fr); gap: 0.25rem; }
  .action-bar strong { font-size: 1.05rem; }
}
