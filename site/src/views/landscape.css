.valley { --sun: #fff6d8; --starlight: 0; }
.at-gate { --zenith: #7fa3cf; --horizon: #ffd9b3; --land: #35543f; }
.at-footbridge { --zenith: #5da4d6; --horizon: #eaf3df; --land: #2f5d3a; }
.at-cloister { --zenith: #4f9aa8; --horizon: #fbe7b0; --land: #44552b; }
.at-aqueduct { --zenith: #6a72ab; --horizon: #ffbd73; --land: #453826; }
.at-citadel { --zenith: #3d3572; --horizon: #f58a68; --land: #271c33; --starlight: 0.4; }
.at-cathedral { --zenith: #0d1535; --horizon: #47609c; --land: #0b1220; --starlight: 0.9; --sun: #eef2ff; }

.zenith { stop-color: var(--zenith); }
.horizon { stop-color: var(--horizon); }
.star { fill: white; opacity: var(--starlight); }
.sun { fill: var(--sun); filter: drop-shadow(0 0 28px var(--sun)); }
.cloud { fill: var(--horizon); opacity: 0.55; }
.far-hills { fill: color-mix(in oklab, var(--zenith) 70%, var(--horizon)); }
.near-hills { fill: color-mix(in oklab, var(--land) 55%, var(--zenith)); }
.shore { fill: var(--land); }
.ripples { stroke: var(--sun); stroke-width: 2.5; stroke-linecap: round; opacity: 0.6; }
.birds { fill: none; stroke: var(--land); stroke-width: 1.6; stroke-linecap: round; }
.sail { fill: var(--chalk); }
.boat { animation: sail-in 16s ease-out; }

@keyframes sail-in { from { translate: 260px 0; } }
