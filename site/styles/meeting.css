/* The people who are here. */

.prologue { padding: 2px 4px; line-height: 1.35 }
.prologue h2 { font-size: 1.15rem; font-style: italic }

/* hint.css has the height of a row of names. */
.roll { display: flex; flex: none; flex-wrap: wrap; align-items: center; gap: 4px; min-height: 32px }
.roll p { color: var(--faded-ink); font-style: italic }
.roll .chip { position: relative; min-height: 32px }
.roll .willing { padding-right: 5px; border-color: #c9971a; background: var(--pale-gold) }

.nobody { padding: 32px 24px; color: var(--faded-ink); font-style: italic; text-align: center }

.villager {
  display: grid;
  padding: 10px 12px 12px;
  border: 1px solid var(--rule);
  border-radius: 10px;
  background: var(--leaf);
}

.villager, .stall { scroll-margin-block: var(--card-margin) }
.villager:focus-visible { outline-offset: -2px }
.villager header { display: flex; gap: 10px }
.villager .face { width: 56px; height: 56px }
.villager h3 { font-size: 1.1rem }
.villager h3 small { color: var(--faded-ink); font-size: 0.9rem; font-style: italic; font-weight: 400 }
.plea { font-style: italic; line-height: 1.3 }
.villager .passing { display: block; margin-top: 2px; color: var(--faded-ink); font-size: 0.85rem }
.gossip { color: var(--faded-ink); font-size: 0.85rem }
.outcome { margin: 2px 0 4px; padding: 5px 9px; border-radius: 6px; background: #e3edc4; line-height: 1.3 }
.appraisal { margin-top: 6px; color: var(--faded-ink); font-size: 0.9rem }
.refusal { margin-top: 8px; padding: 5px 9px; border-radius: 6px; background: #f8ddd2; font-style: italic }

.enquiry label { display: flex; align-items: center; gap: 8px; white-space: nowrap }
.enquiry select { flex: 1; min-width: 0; background-color: var(--leaf) }
.hearsay, .directions { margin-top: 6px; color: #1f4d68; font-size: 0.9rem; line-height: 1.3 }
.directions { display: flex; gap: 4px; font-style: italic }
.directions svg { flex: none; width: 16px; height: 16px }

.wares { display: grid; grid-template-columns: 1fr 1fr; gap: 8px; margin-top: 8px }

.ware {
  position: relative;
  display: flex;
  align-items: center;
  justify-content: start;
  gap: 7px;
  min-width: 0;
  padding: 6px 7px;
  border: 1px solid var(--rule);
  border-radius: 8px;
  background: #fff8;
  line-height: 1.2;
  text-align: start;
  white-space: normal;
  cursor: pointer;
}

.ware:hover { background: #fff }
.ware .picture { width: 40px; height: 40px }
.ware-name { display: block; font-weight: 700 }
.ware.within-reach { border-color: #c9971a; background: var(--pale-gold); box-shadow: 0 2px 0 #c9971a }
.ware.within-reach:hover { background: #fce38f }

.ware.within-reach::after { content: "swap"; position: absolute; top: -9px; right: 8px }

.ware.within-reach::after, .willing b {
  padding: 1px 8px 2px;
  border-radius: 99px;
  background: var(--red);
  color: #fff;
  font-size: 0.75rem;
  font-weight: 700;
}

@media (prefers-reduced-motion: no-preference) {
  .villager, .outcome, .refusal { animation: arrive 0.35s ease-out }
  .held .picture { animation: pop 0.5s ease-out }
}

@keyframes arrive { from { opacity: 0; translate: 0 8px } }
@keyframes pop { from { scale: 0.2; rotate: -90deg } 70% { scale: 1.25 } }
