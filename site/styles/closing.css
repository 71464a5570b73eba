/* The last page of a tale. */

.closing {
  display: grid;
  grid-template-columns: minmax(0, max(600px, (100dvh - 230px) * var(--map-ratio))) minmax(430px, 1fr);
  gap: 12px 20px;
}

.summary { display: flex; flex-wrap: wrap; align-items: baseline; grid-column: 1 / -1; gap: 2px 16px }
.summary h2 { outline: none; font-size: 1.9rem }
.onward { display: flex; flex-wrap: wrap; align-items: baseline; gap: 6px 8px; margin-left: auto }
.onward .copy-link { flex-direction: row-reverse }
.tally { color: var(--faded-ink); font-size: 1.1rem; font-style: italic }

.ladder { display: flex; flex-wrap: wrap; width: 100%; padding: 0; list-style: none }
.ladder li { position: relative; margin: 0 }
.ladder li + li::before { content: "›" / ""; margin: 0 7px; color: var(--red); font-size: 1.4rem; vertical-align: middle }
.ladder .picture { width: 40px; height: 40px }

.thread-map { margin: 0 }
.thread-map figcaption { display: flex; align-items: center; gap: 12px; margin-top: 8px; color: var(--ink); font-size: 1rem }
.thread-map input { flex: 1; min-width: 0 }
.thread-map button { min-width: 6.5em }

.wash { fill: #fffaec99; transition: fill 1s }
.snowy .wash { fill: #f7fbffe0 }
.snowy .leaves { fill: #eef4f6 }

.thread, .casing { fill: none; stroke-linecap: round; stroke-linejoin: round }
.thread { stroke-width: 2; opacity: 0.6 }
.thread.followed { stroke-width: 7; opacity: 1 }
.casing { stroke: #fff; stroke-width: 12 }

.token { cursor: pointer }
.token > circle { fill: var(--leaf); stroke: var(--rule); stroke-width: 1.5 }
.token.followed > circle { fill: var(--pale-gold); stroke: var(--red); stroke-width: 4 }
:is(.swap-mark, .knot) circle { fill: var(--ink); stroke: #fff; stroke-width: 2 }
:is(.swap-mark, .knot) text { fill: #fff; font: 700 16px system-ui, sans-serif; text-anchor: middle }

/* The map sets the row's height, and a long itinerary scrolls beside it. */
.following { display: flex; flex-direction: column; gap: 10px; contain: size }

.picker { display: grid; grid-template-columns: repeat(9, minmax(0, 1fr)); gap: 4px }
.picker button { position: relative; min-width: 0; height: 46px; padding: 2px }
.picker button[aria-pressed="true"] { border-color: var(--red); background: var(--pale-gold); box-shadow: 0 0 0 1px var(--red) }
.picker .picture { width: 32px; height: 32px }
.picker small { position: absolute; right: 3px; bottom: 1px; color: var(--ink); font: 700 11px system-ui, sans-serif }

.itinerary { flex: 1; min-height: 0; padding: 12px 14px; border: 1px solid var(--rule); border-radius: 10px; background: var(--leaf); overflow-y: auto }
.itinerary h3, .tapestry h3 { color: var(--red); font-size: 1.2rem }
.itinerary ol { padding: 0; list-style: none }
.itinerary li { position: relative; margin: 9px 0 0; padding-left: 34px; line-height: 1.3 }
.itinerary small { display: block; color: var(--faded-ink) }

.itinerary li::before {
  content: counter(list-item);
  position: absolute;
  top: 4px;
  left: 0;
  width: 24px;
  border-radius: 50%;
  background: var(--ink);
  color: #fff;
  font: 700 13px/24px system-ui, sans-serif;
  text-align: center;
}

.tapestry { grid-column: 1 / -1; padding: 12px 14px; border: 1px solid var(--rule); border-radius: 10px; background: var(--leaf) }
.tapestry > p { margin-bottom: 6px; color: var(--faded-ink); font-style: italic }
.tapestry svg[role="img"] { display: block; width: 100%; background: var(--leaf); user-select: none }
.lanes rect { fill: var(--paper) }
.lanes.yours rect { fill: #f8ddd2 }
.lanes text, .day-line text { fill: var(--ink); font-size: 16px }
.day-line path { stroke: var(--rule); stroke-dasharray: 3 4 }
.strand { cursor: pointer }
.strand .reach { fill: none; stroke: transparent; stroke-width: 14 }
.strand .thread { stroke-width: 3; opacity: 0.55 }
.strand:hover .thread { stroke-width: 5; opacity: 1 }
.followed-strand { pointer-events: none }

@media (prefers-reduced-motion: no-preference) {
  .token { transition: translate 0.8s ease-in-out }
  .closing { animation: arrive 0.8s ease-out }
}
