@import "stet/look";
@import "./layout.css";

@palette { color: #e6c98f; gray: warm }

:root {
  --font-heading: "Iowan Old Style", "Palatino Linotype", Palatino, Georgia, serif;
  --gold: #ffb020;
  --blue: #2f9bff;
  --stray: #ff5c8a;
  --chosen: #7dffc4;
  --brass: #d9bd88;
  --brass-line: #d9bd8838;
  --panel: #281a23;
}

body { min-height: 100dvh; background: radial-gradient(120% 80% at 35% 0%, #2e1a27, #150e13) fixed #150e13; }
.hotel { background: none; }
h1, h2, h3, p { margin: 0; }
dialog { border-color: var(--brass-line); background: var(--panel); }

.sidebar { display: grid; gap: 0.85rem; font-size: 0.95rem; }
.sidebar h2 { font: 500 1.9rem / 1.15 var(--font-heading); }
.eyebrow { color: var(--brass); font-size: 0.75rem; letter-spacing: 0.12em; text-transform: uppercase; }
.stars { color: var(--brass); letter-spacing: 0.08em; white-space: nowrap; }

.action-bar { display: flex; flex-wrap: wrap; align-items: center; gap: 0.25rem; min-height: 4rem; padding: 0.5rem 0.75rem; border: 1px solid var(--brass-line); border-radius: 10px; background: var(--panel); }
.action-bar p { flex: 1; min-width: 9rem; padding-inline: 0.5rem; line-height: 1.25; outline: none; }
.action-bar strong { display: block; font: 500 1.2rem var(--font-heading); }
.action-bar .buttons { display: flex; gap: 0.5rem; }
