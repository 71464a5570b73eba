/* In a narrow window there's one column, and the roads stay in reach at the bottom. */

@media (width < 1240px) {
  .almanac .days { display: none }
}

@media (width < 1000px) {
  .spread, .closing { display: flex; flex-direction: column; gap: 10px }
  .country, .side { display: contents }
  .prologue { order: -3 }
  .spread .map, .roll { order: -2 }

  /* The hint comes after the map, so as not to move it, and before the names, so that it can't rise
     over them. It stays between the top and the roads. */
  .perch { position: sticky; top: 0; bottom: 104px; z-index: 2; order: -2 }
  .perch:not(:has(.magpie)) { margin-bottom: -10px }

  /* On the first morning it lies in the place of the opening words, and moves nothing at all. */
  .perch:has(+ .prologue) { order: -3; height: 0; margin-bottom: -10px }
  .perch:has(.magpie) + .prologue { visibility: hidden }

  /* Later, if the screen is short, the map shrinks until the hint and the names fit above the roads.
     At its smallest it has given up more than the hint takes, so no name is pushed down. */
  .spread:has(.magpie):not(:has(.prologue)) .map {
    --room: calc(100dvh - var(--bars-and-hint) - var(--names) - var(--save-alert, 0px) - var(--other-alert, 0px));
    align-self: center;
    max-width: max(var(--room) * 1000 / 720, min(100% - 112px, 320px));
  }

  /* The most height that each of those takes. */
  .spread { --bars-and-hint: 218px; --names: calc(36px + var(--company) * 11px) }
  .book:has(.unreadable) { --save-alert: 41px }
  .book:has(.bad-link) { --other-alert: 41px }
  .book:has(.out-of-date) { --other-alert: 64px }

  .errand { margin-top: 0 }
  .leaf { flex: none; min-height: 0; overflow: visible }
  .following { contain: none }

  /* A name or a card that's scrolled to stops clear of the hint above and the roads below. */
  .roll .chip, .villager, .stall { scroll-margin-block: 104px 116px }

  /* The roads don't rise at the page's end, where they'd meet the second half of a double click. */
  .book:has(.roads) { padding-bottom: 0 }

  .roads {
    position: sticky;
    bottom: 0;
    z-index: 1;
    order: 1;
    margin: 0;
    padding: 8px 0;
    border-top: 1px solid var(--rule);
    background: var(--paper);
  }

  .roads button { flex: 1 0 auto; min-height: 40px }
  .roads > svg { display: none }
}

@media (width < 600px) {
  .book { padding: 0 10px }
  .spread { --bars-and-hint: 298px; --names: calc(32px + var(--company) * 18px) }
  .masthead { gap: 0 12px; padding-bottom: 4px }
  .almanac { width: 100% }
  .tools { justify-content: space-between; width: 100% }
  .nameplate { scale: 1.45; translate: 0 -5px }

  /* The map is about a third of its size. In the west, centred words would run off its edge. */
  .pin text { font-size: 33px; stroke-width: 8 }
  :is(#pin-fold, #pin-orchard, #pin-mill) text { text-anchor: start; translate: -56px 0 }

  .errand .face, .villager .face { width: 44px; height: 44px }
  .ware .picture { width: 32px; height: 32px }
  .who .face { display: none }
  .summary h2 { font-size: 1.5rem }
  .onward { order: 1; width: 100%; margin: 6px 0 0 }
  .onward .copy-link { flex: 1; flex-direction: row }
  .by-number [type="button"] { flex: 1 0 auto }
  .tapestry svg[role="img"] { padding-bottom: 36px }
  .picker { grid-template-columns: repeat(7, minmax(0, 1fr)) }
}

@media (width < 390px) {
  /* With any less, a heading's button would stand out of its cell. */
  .notebook :is(td, th) { padding-inline: 6px }
}

@media (width < 360px) {
  .tools { flex-wrap: wrap; gap: 0 }
  .tools button { padding-inline: 3px }
  .wares { grid-template-columns: 1fr }
  .had .picture { display: none }
}
