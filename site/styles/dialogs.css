/* The shelf of tales, and the rules of the game. */

dialog { background: var(--paper); color: var(--ink) }
dialog h2 { color: var(--red); font-size: 1.5rem; font-style: italic }
dialog footer { display: flex; flex-wrap: wrap; justify-content: end; gap: 8px; margin-top: 16px }

/* However long the shelf or the rules are, their buttons stay in reach. */
.shelf, .how-to-play { padding-bottom: 0 }
:is(.shelf, .how-to-play) footer { position: sticky; bottom: 0; margin-top: 4px; padding: 12px 0 20px; background: var(--paper) }
.volume { scroll-margin-bottom: 130px }

.shelf { width: 640px }
.volumes { display: grid; grid-template-columns: repeat(auto-fit, minmax(250px, 1fr)); gap: 8px; margin-top: 12px }
.volume { justify-content: start; gap: 10px; padding: 8px 10px; line-height: 1.25; text-align: start }
.volume[aria-current="true"] { border-color: var(--red); background: var(--pale-gold) }
.volume .picture { width: 38px; height: 38px }
.volume small { display: block; color: var(--faded-ink) }
.bring-back { margin-top: 12px; border-color: #c9971a; background: var(--pale-gold) }
.shelf .copy-link { margin-right: auto }

.by-number { display: flex; flex-flow: row wrap; align-items: center; gap: 8px; margin-top: 12px }
.by-number label { display: flex; align-items: center; gap: 8px; white-space: nowrap }
.by-number input { width: 4.5em; background: var(--leaf) }
.by-number [type="button"] { margin-left: auto }
.by-number .refusal { width: 100%; margin: 0 }

.how-to-play { width: 580px }
.how-to-play dl { display: block; margin: 0 }
.how-to-play dt { margin-top: 12px; color: var(--ink); font-size: 1.05rem; font-weight: 700 }
.how-to-play dd { margin: 0 }
.how-to-play dd + dd { margin-top: 6px }
