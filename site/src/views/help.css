.help { width: min(40rem, 100vw - 1rem); max-width: none; }
header { display: flex; align-items: center; justify-content: space-between; }
h2 { font-size: 1.5rem; }
ol, ul { display: grid; gap: 0.25rem; padding-left: 1.2rem; }
b { color: var(--brass); }

svg { flex: none; width: 100%; height: auto; border-radius: 8px; background: #5a1220; }
.line { stroke: var(--sky-chalk); stroke-width: 1.5; }
text { fill: var(--chalk); font-size: 19px; text-anchor: middle; }
.slope { fill: var(--sky-chalk); font-weight: bold; }
