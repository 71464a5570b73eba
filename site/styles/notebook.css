/* The table of people that you've met. */

/* A data table's frame would otherwise stand out past both sides of the panel. */
.notebook { margin-inline: 0; padding-inline: 0; border: 1px solid var(--rule); border-radius: 10px; background: var(--leaf) }
.notebook :is(td, th) { padding: 6px 8px; border-color: var(--rule); background: none; vertical-align: middle }
:is(.notebook, .unmet) small { display: block; color: var(--faded-ink); font-size: 0.8rem; line-height: 1.15; white-space: normal }
.notebook .passing { margin-top: 2px }

.who { display: flex; align-items: center; gap: 8px; line-height: 1.2; white-space: normal }
.who .face { width: 40px; height: 40px }
.had { font-size: 0.9rem; white-space: nowrap }
.had.stale { opacity: 0.6 }
.strangers { color: var(--faded-ink); font-style: italic; text-align: center }
.unmet { display: grid; grid-template-columns: 1fr 1fr; gap: 6px 8px; padding: 0 9px; list-style: none }
.unmet li { margin: 0 }
