/* In a narrow window there's one column, and the roads stay in reach at the bottom. The hint's
   place in it is in hint.css, which has the heights of the masthead, the names and the roads. */

@media (width < 1240px) {
  .almanac .days { display: none }
}

@media (width < 1000px) {
  .spread, .closing { --stack-gap: 10px; display: flex; flex-direction: column; gap: var(--stack-gap) }
  .country, .side { display: contents }

  /* These go ahead of the rest of the column. */
  .spread { --above-map: -2; --with-map: -1 }
  .prologue { order: var(--above-map) }
  .spread .map, .roll { order: var(--with-map) }

  .errand { margin-top: 0 }
  .leaf { flex: none; min-height: 0; overflow: visible }
  .following { contain: none }

  /* The roads don't rise at the page's end, where they'd meet the second half of a double click. */
  .book:has(.roads) { padding-bottom: 0 }

  .roads {
    position: sticky;
    bottom: 0;
    z-index: 1;
    order: 1;
    margin: 0;
    padding: 8px 0;
    border-top: 1px solid var(--rule);
    background: var(--paper);
  }

  .roads button { flex: 1 0 auto; min-height: 40px }
  .roads > svg { display: none }
}

@media (width < 600px) {
  .book { padding: 0 10px }
  .masthead { gap: 0 12px; padding-bottom: 4px }
  .almanac { width: 100% }
  .tools { justify-content: space-between; width: 100% }
  .nameplate { scale: 1.45; translate: 0 -5px }

  /* The map is about a third of its size. In the west, centred words would run off its edge. */
  .pin text { font-size: 33px; stroke-width: 8 }
  :is(#pin-fold, #pin-orchard, #pin-mill) text { text-anchor: start; translate: -56px 0 }

  .errand .face, .villager .face { width: 44px; height: 44px }
  .ware .picture { width: 32px; height: 32px }
  .who .face { display: none }
  .summary h2 { font-size: 1.5rem }
  .onward { order: 1; width: 100%; margin: 6px 0 0 }
  .onward .copy-link { flex: 1; flex-direction: row }
  .by-number [type="button"] { flex: 1 0 auto }
  .tapestry svg[role="img"] { padding-bottom: 36px }
  .picker { grid-template-columns: repeat(7, minmax(0, 1fr)) }
}

@media (width < 390px) {
  /* With any less, a heading's button would stand out of its cell. */
  .notebook :is(td, th) { padding-inline: 6px }
}

@media (width < 360px) {
  .tools { flex-wrap: wrap; gap: 0 }
  .tools button { padding-inline: 3px }
  .wares { grid-template-columns: 1fr }
  .had .picture { display: none }
}
