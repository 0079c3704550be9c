.post { fill: #cfae76; stroke: #5d4020; stroke-width: 2; }
.marks { stroke: #4a3217; stroke-width: 1; }
.ruler-number { fill: #3d2810; dominant-baseline: central; }

.valance { fill: #5a1220; filter: drop-shadow(0 6px 5px #0009); }
.fringe { fill: none; stroke: #c8993f; stroke-width: 8; stroke-dasharray: 1.5 2; }
.braid { fill: none; stroke: var(--brass); stroke-width: 2; }
