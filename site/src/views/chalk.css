.chalk-line { stroke: var(--sky-chalk); stroke-width: 1.8; opacity: 0.85; pointer-events: none; }
.chalk-line.fractional { stroke: #e3b9c0; stroke-dasharray: 9 7; opacity: 0.6; }

.leader { stroke: var(--sky-chalk); opacity: 0.45; pointer-events: none; }
.slope-tag { font-size: 0.9em; font-weight: bold; pointer-events: none; }
.slope-tag rect { fill: var(--sky-chalk); }
.slope-tag.fractional rect { fill: #e3b9c0; }
.slope-tag text { fill: #10262b; dominant-baseline: central; }

.corner { fill: #33090f; stroke: var(--sky-chalk); stroke-width: 2.5; cursor: pointer; }
.cross { stroke: #b5827f; stroke-width: 2.5; stroke-linecap: round; pointer-events: none; }
.ring { fill: none; stroke: var(--chalk); stroke-width: 2; pointer-events: none; }
.preview { opacity: 0.8; }

@media (max-width: 640px) {
  .chalk-line, .ring { stroke-width: 3; }
  /* At this size, a hollow diamond looks like any place where two lines cross. */
  .corner { fill: var(--sky-chalk); }
  .cross { stroke-width: 3.5; }
  .ring { r: 20px; }
}
