.hem { stroke: #b98630; stroke-width: 4; }

.opening { animation: part 0.45s ease-out; }
.gap { fill: #14090b; stroke: #963042; stroke-width: 1.5; }
.rod { stroke: #33231a; stroke-width: 3; }
.rod-bands { stroke: #8a7048; stroke-width: 3; }

.plumb-line { stroke: var(--brass); stroke-width: 1.5; stroke-dasharray: 2 6; opacity: 0.8; }

.tassel { cursor: pointer; }
.tassel path { fill: #c8993f; transition: scale 0.15s; }
.tassel circle { fill: none; }
.tassel text { fill: #e6d3ad; dominant-baseline: central; }
.tassel:hover:not(.read) path { fill: #fbe3a0; scale: 1.15; }
.tassel.read { cursor: default; }
.tassel.read path { scale: 1 0.5; opacity: 0.35; }
.tassel.chosen circle { fill: var(--brass); r: 0.73em; }
.tassel.chosen text { fill: var(--soot); font-weight: bold; }

.pin { cursor: crosshair; animation: appear 0.5s ease-in; }
.pin circle { stroke: #2a1608; stroke-width: 1.5; transition: scale 0.15s; }
.pin:hover circle { scale: 1.35; }
.pin text {
  fill: #ffe7ab;
  font-weight: bold;
  stroke: #33090f;
  stroke-width: 4;
  stroke-linejoin: round;
  paint-order: stroke;
  pointer-events: none;
}

@keyframes part { from { scale: 1 0; } }
@keyframes appear { from, 50% { opacity: 0; } }

@media (max-width: 640px) {
  .tassel.crowded:not(.chosen) text, .pin:not(.chosen) text { display: none; }
  .pin circle { r: 11px; }
}
