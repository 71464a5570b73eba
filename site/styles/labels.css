/* Small pictures and labels, which stand among words. */

.picture, .face { flex: none; width: 1.6em; height: 1.6em; vertical-align: middle }

.price {
  position: relative;
  display: inline-grid;
  flex: none;
  place-content: center;
  width: 20px;
  height: 20px;
  border: 1px solid #a87a10;
  border-radius: 50%;
  background: #f7d267;
  color: var(--ink);
  font: 700 12px/1 system-ui, sans-serif;
  vertical-align: 0.1em;
}

.qualities { color: var(--faded-ink); font-size: 0.8rem; font-weight: 400 }
.qualities b { color: var(--ink) }

.need {
  display: inline-flex;
  align-items: center;
  gap: 4px;
  padding: 1px 8px 1px 6px;
  border: 1px solid var(--rule);
  border-radius: 99px;
  background: #fff;
  color: var(--ink);
  font-size: 0.9rem;
  font-weight: 700;
  white-space: nowrap;
  vertical-align: -0.14em;
}

.need svg { width: 14px; height: 14px }
.need.met { border-color: #c9971a; background: var(--pale-gold) }

.chip { gap: 4px; min-height: 0; padding: 1px 9px 1px 5px; border-radius: 99px; font-size: 0.9rem }
.chip[aria-pressed="true"] { border-color: #2f6787; background: #dcecf4; box-shadow: 0 0 0 1px #2f6787 }
