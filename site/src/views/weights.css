.hanger { fill: none; stroke: var(--brass); stroke-width: 2; pointer-events: none; }
.body { stroke: #3b2408; stroke-width: 1; }
.weight text { fill: #2a1608; font-size: 21px; font-weight: bold; text-anchor: middle; }

.guess { cursor: grab; }
.guess.held { cursor: grabbing; opacity: 0.5; }
.carried { position: fixed; width: 44px; height: 56px; translate: -50% -60%; pointer-events: none; }
.hoist { transition: translate 0.4s cubic-bezier(0.3, 1.4, 0.6, 1); }

.cord { fill: none; stroke: var(--chalk); stroke-width: 3; stroke-dasharray: 3 5; stroke-linejoin: round; }
.cord.fits { stroke: #ffd977; stroke-width: 4; stroke-dasharray: none; filter: drop-shadow(0 0 6px #ffc94d); }
.miss { stroke: #ff8a5c; stroke-width: 6; stroke-linecap: round; }

@media (max-width: 640px) {
  .hoist { scale: 1.35; }
}
