/* The frame of the page, and what stands round the map. If you change the height of the masthead, an
   alert or the roads, change it in hint.css too. */

html, body, .book { background: var(--paper); color: var(--ink) }
h1, h2, h3, p, ul, ol { margin: 0 }

.book { max-width: 1560px; margin: 0 auto; padding: 0 20px 16px }

.masthead { display: flex; flex-wrap: wrap; align-items: center; gap: 6px 20px; padding: 5px 0 }
.masthead h1 { font-size: 1.5rem; font-style: italic; color: var(--red); letter-spacing: 0; line-height: 24px }

/* The tale's title is under the game's, since a long one beside it would push the buttons down. */
.masthead hgroup { display: block }
.masthead .tale-title { margin: 0; color: var(--ink); font-size: 0.95rem; font-style: italic; line-height: 18px }

.tools { display: flex; gap: 2px; margin-left: auto }
.tools button { padding-inline: 8px; color: var(--ink) }

.out-of-date, .unreadable, .bad-link { margin-bottom: 8px; padding: 5px 9px; border-radius: 6px; background: var(--pale-gold) }

.copy-link { display: flex; flex-wrap: wrap; align-items: baseline; gap: 2px 8px }
.copy-link span { color: var(--faded-ink); font-style: italic }

.almanac { display: flex; align-items: center; gap: 12px }
.date { font-weight: 700; min-width: 7.5em }
.forecast { color: var(--faded-ink); font-style: italic }
.forecast.soon { color: var(--red); font-weight: 700 }
.days { display: flex; align-items: center; gap: 3px; color: #5b8fb0 }
.days span { width: 9px; height: 9px; border: 1px solid var(--faded-ink); border-radius: 50% }
.days .past { background: var(--rule); border-color: var(--rule) }
.days .today { background: var(--gold); scale: 1.3 }
.days svg { width: 16px; height: 16px }

/* On a wide screen the map is as large as the window's height allows, and only the people scroll. */
.spread {
  --stack-gap: 8px; /* Between the parts that stand one above another, beside the map. */
  display: grid;
  grid-template-columns: minmax(0, max(600px, (100dvh - 185px) * var(--map-ratio))) minmax(430px, 1fr);
  gap: 16px;
}

.roads { display: flex; flex-wrap: wrap; align-items: center; gap: 5px; margin-top: 8px }
.roads button svg { width: 15px; height: 15px }
.roads button { min-height: 30px; padding: 2px 9px; font-size: 0.9rem }

.satchel { display: flex; align-items: center; gap: 10px }
.satchel h2 { font-size: 1.2rem }
.held { flex: none; padding: 6px; border: 2px solid var(--red); border-radius: 50%; background: var(--leaf) }
.held .picture { display: block; width: 44px; height: 44px }
.uses { display: flex; flex-wrap: wrap; align-items: center; gap: 4px 5px; margin-top: 4px; color: var(--faded-ink); font-size: 0.9rem }

.side { display: flex; flex-direction: column; gap: var(--stack-gap); height: calc(100dvh - 75px); min-height: 460px }
.side [role="tablist"] { flex: none; border-color: var(--rule); font-size: 1.1rem }
.side [role="tab"][aria-selected="true"] { color: var(--red); font-weight: 700 }

/* However much is above it, the panel has room for somebody's things and their refusal. */
.leaf { display: grid; flex: 1; grid-auto-rows: max-content; gap: 10px; padding: 0; min-height: 160px; overflow-y: auto; scrollbar-width: thin }

:where(button:not(.plain, .primary, .ghost, [role="tab"], th *)) { border: 1px solid var(--rule); background: var(--leaf); color: var(--ink) }
:where(button:not(.plain, .primary, :disabled, [role="tab"])):hover { background: var(--pale-gold) }

.errand { display: flex; align-items: center; gap: 10px; margin-top: 8px; padding: 6px 10px; border-radius: 10px; background: #e9dfe9; font-size: 0.95rem }
.errand.homesick { background: #f8ddd2; box-shadow: inset 0 0 0 2px var(--red) }
.errand .face { width: 52px; height: 52px }
.wanted { display: flex; flex-wrap: wrap; align-items: center; gap: 4px 5px; margin-top: 3px }
