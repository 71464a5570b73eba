/* The map, and the line that all the pictures are drawn with. */

.inked { stroke: var(--ink); stroke-width: 1.5; stroke-linejoin: round; stroke-linecap: round }

.map { display: block; width: 100%; border: 2px solid var(--ink); border-radius: 12px; user-select: none }

.meadow { fill: #c6d48e }
.hill { fill: #d5dc9e }
.tuft { fill: none; stroke: #a3b76c; stroke-width: 1.5; stroke-linecap: round }
.hedge { stroke: #7f9f55; stroke-width: 5; stroke-linejoin: round }
.leaves { fill: #6f9a4a }
.leaves.turning { fill: #dd9a3f }
.water { fill: none; stroke: #8fc1d1 }
.ripples { fill: none; stroke: #e4f3f4; stroke-width: 2; stroke-dasharray: 14 38; stroke-linecap: round }
.verge, .road, .open-road { fill: none; stroke-linecap: round }
.verge { stroke: #b39b68; stroke-width: 15 }
.road { stroke: #f1e2b6; stroke-width: 11 }
.open-road { stroke: var(--red); stroke-width: 4; stroke-dasharray: 0 11 }
.smoke { fill: none; stroke: #fffc; stroke-width: 6 }

.window { fill: #bcd8e0; transition: fill 1s }
.daylight { fill: #fff0; pointer-events: none; transition: fill 1s }
.map-morning .daylight { fill: #ffe9c422 }
.map-evening .daylight { fill: #d8602a28 }
.map-evening .window { fill: #ffd84d }

.nameplate rect { fill: var(--leaf); stroke: var(--ink); stroke-width: 1.5; transition: fill 0.15s }
.nameplate text { fill: var(--ink); font-size: 18px; text-anchor: middle }
.destination:not(.here), .walker { cursor: pointer }
.destination.near rect[rx] { stroke: var(--red); stroke-width: 2.5 }
.destination.near text { font-weight: 700 }
.destination:not(.here):hover rect[rx] { fill: var(--pale-gold) }
.destination.here rect[rx] { fill: var(--red) }
.destination.here text { fill: #fff; font-weight: 700 }

.halo { fill: var(--red); stroke: #fff; stroke-width: 2 }
.bargaining { fill: #fff7d6; stroke: #d99a0b; stroke-width: 5; stroke-dasharray: 4 5.1 }

.recollection {
  padding: 5px 9px;
  border: 1px solid var(--ink);
  border-radius: 8px;
  background: var(--leaf);
  color: var(--ink);
  font-size: 0.9rem;
  line-height: 1.3;
}

.recollection p { max-width: 15rem }

.bubble { color: var(--ink) }
.bubble > circle { fill: #fff; stroke: var(--ink); stroke-width: 1.3 }
.bubble svg { width: 24px; height: 24px; stroke-width: 2.6 }
.bubble.met > circle { fill: var(--gold); stroke: var(--red); stroke-width: 2.5 }
.bubble.carried > circle { stroke: var(--red); stroke-width: 2.5 }

@media (prefers-reduced-motion: no-preference) {
  .walker { transition: translate 0.8s ease-in-out }
  .bargaining { animation: gleam 1.2s }
  .mill-wheel { animation: turn 14s linear infinite }
}

@keyframes turn { to { rotate: -360deg } }
@keyframes gleam { from, 60% { opacity: 0; scale: 0.7 } 80% { scale: 1.35 } }

.pin { pointer-events: none }
.pin > path { fill: #fff; stroke: #2f6787; stroke-width: 3; stroke-linejoin: round }

.pin text {
  fill: #1f4d68;
  stroke: #fff;
  stroke-width: 5;
  stroke-linejoin: round;
  paint-order: stroke;
  font-size: 16px;
  font-weight: 700;
  text-anchor: middle;
}
