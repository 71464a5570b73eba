/* The magpie's hint, the perch that it sits on, and the room that's made for it. */

.magpie {
  display: flex;
  align-items: center;
  gap: 8px;
  padding: 3px 14px 3px 8px;
  border: 2px solid var(--ink);
  border-radius: 10px;
  background: #fff;
  line-height: 1.25;
}

.magpie .picture { width: 38px; height: 38px }

/* A screen reader needs the empty perch to be there, so it only gives back the gap after it. */
.perch:not(:has(.magpie)) { margin-bottom: calc(-1 * var(--stack-gap)) }

/* In one column, the hint shares the screen with all the parts below. CSS can't ask how tall they
   are, so these are their greatest heights in Chromium, from 360 wide up. If you change a part,
   measure it again. magpie.tests fails if the hint then hides something. */
.spread {
  --masthead-height: 90px; /* The titles and the date, with the buttons on a second row. */
  --hint-height: 50px; /* Two lines of words. */
  --roads-height: 58px; /* One row of buttons, with a pixel to spare. */
  --two-rows-of-roads: 102px;

  /* A row of names is 36px with its gap, and holds three or more, so each adds nearly a third. */
  --first-row-of-names: 36px;
  --each-name: 11px;
}

@media (width < 600px) {
  .spread {
    --masthead-height: 106px; /* The titles, the date and the buttons each have a row. */
    --hint-height: 70px; /* Three lines of words. */
    --roads-height: var(--two-rows-of-roads);

    /* A row may hold only two names, so each adds half of one. The first row is without its gap. */
    --first-row-of-names: 32px;
    --each-name: 18px;
  }
}

@media (width < 1000px) {
  /* With its margin, an alert is 41px on one line, and 64px on two. A damaged save's can show
     together with either of the others. */
  .book:has(.unreadable) { --damage-alert-height: 41px }
  .book:has(.bad-link) { --other-alert-height: 41px }
  .book:has(.out-of-date) { --other-alert-height: 64px }

  .spread {
    --clear-of-roads: calc(var(--two-rows-of-roads) + 2px);
    --clear-of-hint: 104px; /* The hint at its tallest, and about a row of names to spare. */
  }

  /* The hint comes after the map, so as not to move it, and before the names, so that it can't rise
     over them. It stays between the top and the roads. */
  .perch { position: sticky; top: 0; bottom: var(--clear-of-roads); z-index: 2; order: var(--with-map) }

  /* On the first morning it lies in the place of the opening words, and moves nothing at all. */
  .perch:has(+ .prologue) { order: var(--above-map); height: 0; margin-bottom: calc(-1 * var(--stack-gap)) }
  .perch:has(.magpie) + .prologue { visibility: hidden }

  /* Later, if the screen is short, the map shrinks until the hint and the names fit above the roads. */
  .spread:has(.magpie):not(:has(.prologue)) .map {
    --above: calc(var(--masthead-height) + var(--damage-alert-height, 0px) + var(--other-alert-height, 0px));
    --names-height: calc(var(--first-row-of-names) + var(--people-here) * var(--each-name));
    --below: calc(var(--hint-height) + var(--names-height) + 2 * var(--stack-gap) + var(--roads-height));
    --fitting-width: calc((100dvh - var(--above) - var(--below)) * var(--map-ratio));

    /* It stops at 320px, so that it can still be read. But it can always lose 112px of width, which
       is the 80px of height that a phone's hint and its gap take, so no name is pushed down. */
    --least-width: min(320px, 100% - 112px);

    align-self: center;
    max-width: max(var(--fitting-width), var(--least-width));
  }

  /* A name or a card that's scrolled to stops clear of the hint above and the roads below. */
  .roll .chip, .villager, .stall {
    scroll-margin-block: var(--clear-of-hint) calc(var(--clear-of-roads) + var(--card-margin));
  }
}
