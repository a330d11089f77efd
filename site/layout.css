/* All that depends on the window's size. There are four layouts:

                       up to 600 wide   601 to 900   wider
     over 500 high     phone            tablet       desk
     up to 500 high    phone            sideways     sideways

   In each, the room gets whatever the rows around it leave of the first screen. A row's `-height`
   is about what it measures with a mouse, and doesn't set it. So if a new button makes a row
   taller, raise that row's height, in each layout where it grows. */

:root {
  /* The room and its walls, in meters, as paint/camera.stet draws them. */
  --room-length: 23;
  --room-breadth: 15;
  --room-shape: var(--room-length) / var(--room-breadth);

  --controls-height: 2rem;
  --bar-height: 4rem;
  --tabs-height: 2.5rem;
  --touch-extra: 0rem;
}

/* On a touch screen, the look makes each row of controls about this much taller. */
@media (pointer: coarse) {
  :root { --touch-extra: 0.7rem; }
}


/* DESK. The papers are beside the room. The other layouts begin from these rules, and set their own
   values on .hotel, which leaves --page-width as it's worked out here. */

:root {
  --title-size: 1.8rem;
  --masthead-padding: 1rem;
  --masthead-height: 4rem;
  --spare-height: 2.5rem;
  --row-gap: 0.75rem;
  --page-margin: 1.5rem;
  --papers-gap: 1.5rem;
  --papers-width: 22.5rem;

  /* The page is no wider than lets the room and its rows fit the window's height. */
  --rows-height: calc(var(--masthead-height) + var(--controls-height) + var(--bar-height) + 2 * var(--row-gap) + var(--spare-height));
  --beside-room: calc(var(--papers-gap) + var(--papers-width) + 2 * var(--page-margin));
  --page-width: max(58rem, (100dvh - var(--rows-height)) * var(--room-shape) + var(--beside-room));
}

.hotel { max-width: var(--page-width); margin-inline: auto; padding: 0 var(--page-margin) 1.5rem; }
.floor-plan { display: grid; grid-template-columns: minmax(0, 1fr) var(--papers-width); gap: var(--papers-gap); align-items: start; }
.screening, .projector { display: grid; grid-template-columns: minmax(0, 1fr); gap: var(--row-gap); }

/* Only on a desk, the room stays in view while a long page beside it is scrolled. */
@media (min-width: 901px) and (min-height: 501px) {
  .screening { position: sticky; top: 0.5rem; }
}


/* TABLET. The papers are below the room, with their tabs on the first screen. */

/* Any window this narrow has one column, and less space around things. */
@media (max-width: 900px) {
  .hotel { --title-size: 1.4rem; --masthead-padding: 0.6rem; --row-gap: 0.5rem; --page-margin: 0.75rem; --papers-gap: 0.25rem; }
  .floor-plan { grid-template-columns: minmax(0, 1fr); }
}

/* A phone's room is fitted in the same way, with heights of its own. */
@media (max-width: 900px) and (min-height: 501px), (max-width: 600px) {
  .hotel {
    --masthead-height: 3.25rem;
    --spare-height: 1.5rem;
    --rows-height: calc(
      var(--masthead-height) + var(--touch-extra)
      + var(--controls-height) + var(--touch-extra)
      + var(--bar-height) + var(--touch-extra)
      + var(--tabs-height) + var(--touch-extra)
      + 2 * var(--row-gap) + var(--papers-gap) + var(--spare-height));
    --room-height: calc(100svh - var(--rows-height));
  }
  .stage { justify-self: center; width: min(100%, var(--room-height) * var(--room-shape)); scroll-margin-top: 6rem; }
}


/* PHONE. As on a tablet, but the masthead and the bar have two lines each, and the bar stays over
   the foot of the window. */

@media (max-width: 600px) {
  .hotel {
    --masthead-height: 5rem;
    --bar-height: 6rem;
    --spare-height: 0.75rem;

    /* Rather than be too small to watch, the room pushes rows off the first screen. It always
       leaves space for the bar, and for some of the page to scroll by. */
    --watchable-height: 21rem;
    --clear-of-bar: calc(100svh - var(--bar-height) - 3rem);
    --room-height: max(100svh - var(--rows-height), min(var(--clear-of-bar), var(--watchable-height)));

    /* Those heights allow one line for the title and one for the bar's question, so each shrinks to
       fit. These are their lengths in a wide font, as multiples of the font's size. */
    --title-length: 17.5;
    --question-length: 14.5;
    --beside-question: 7.75rem;  /* The bar's two arrows on a touch screen, and its padding. */
    --line-width: calc(100vw - 2 * var(--page-margin));
    --title-size: min(1.4rem, var(--line-width) / var(--title-length));
    --question-size: min(1.2rem, (var(--line-width) - var(--beside-question)) / var(--question-length));
  }
  .masthead h1 { line-height: 1.57rem; }
  .action-bar { position: sticky; bottom: 0.25rem; }

  /* This has space for the question and two lines of its hint. */
  #suspect { display: grid; align-content: center; min-height: 2.625rem; line-height: 1.15; }
  #suspect .question { font-size: var(--question-size); line-height: inherit; }

  .hotel .report { margin-top: 0.5rem; }
  .report :is(th, td) { padding-inline: 0.15rem; font-size: 0.75rem; white-space: normal; }
}

/* Held upright, a phone has the room turned upright too. */
@media (max-width: 600px) and (orientation: portrait) {
  .hotel { --room-shape: var(--room-breadth) / var(--room-length); }
}


/* SIDEWAYS. The room and its controls stay put, and the rest scrolls by in a column beside them. */

@media (min-width: 601px) and (max-height: 500px) {
  .hotel { --title-size: 1.2rem; --masthead-padding: 0.6rem; --row-gap: 0.5rem; --papers-gap: 0.25rem; }
  .hotel:has(.projector) {
    --room-margin: 0.5rem;
    --page-margin: 0.75rem;
    --least-column-width: 18.5rem;
    --rows-height: calc(var(--controls-height) + var(--touch-extra) + var(--row-gap) + 2 * var(--room-margin));
    --beside-room: calc(var(--room-margin) + var(--least-column-width) + 2 * var(--page-margin));
    --room-width: min((100svh - var(--rows-height)) * var(--room-shape), 100vw - var(--beside-room));
    max-width: none;
    padding-inline-start: calc(var(--room-margin) + var(--room-width) + var(--page-margin));
  }
  .projector { position: fixed; top: var(--room-margin); left: var(--room-margin); width: var(--room-width); }
  .floor-plan { grid-template-columns: minmax(0, 1fr); }
  .hotel .action-bar strong { font-size: 1.05rem; }
}


/* PHONE AND SIDEWAYS both have a narrow column. */

/* The title and the bar's buttons get lines of their own. */
@media (max-width: 600px), (max-height: 500px) {
  .masthead h1 { width: 100%; }
  #score { margin-inline-end: auto; }
  .hotel .action-bar p { padding-inline: 0.2rem; }
  .action-bar small { font-size: 0.78rem; }
  .action-bar .buttons { width: 100%; }
  .action-bar .buttons button { flex: 1; padding-inline: 0.3rem; font-size: 0.9rem; }
}

/* Sideways, and on the narrowest phones, the masthead's second line is squeezed so as not to wrap. */
@media (min-width: 601px) and (max-height: 500px), (max-width: 400px) {
  .hotel .masthead { column-gap: 0.5rem; }
  .masthead > button { padding-inline: 0.25rem; font-size: 0.85rem; }
}

/* Sideways, and on a phone that's as short, there's space for the cards only if they come first. */
@media (max-height: 500px) {
  .briefing > :is(hgroup, .crowd) { order: -1; }
}
