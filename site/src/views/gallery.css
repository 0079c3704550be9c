nav { display: grid; grid-template-columns: repeat(6, 1fr); gap: 0.5rem; }

button {
  display: grid;
  grid-template-columns: 3.6rem 1fr;
  align-items: center;
  gap: 0 0.7rem;
  padding: 0.35rem 0.6rem;
  border: 1px solid #ffffff1a;
  border-radius: 8px;
  line-height: 1.15;
  text-align: start;
  white-space: nowrap;
}
button:hover { background: #ffffff10; }
button[aria-current] { border-color: var(--brass); background: #e9bd6218; }

svg { grid-row: span 2; width: 100%; height: auto; }
.veil { stroke: #8a2234; stroke-width: 440; stroke-dasharray: 125 18; }
polyline { fill: none; stroke: #ecdab4; stroke-width: 85; }
small { color: #b9a88d; font-size: 0.85rem; }
.stars { color: var(--brass); }

@media (max-width: 1000px) {
  nav { gap: 0.15rem; overflow-x: auto; }
  button { grid-template-columns: 1fr; justify-items: center; padding: 0.3rem 0.1rem; font-size: clamp(0.7rem, 3vw, 0.9rem); }
  svg { grid-row: auto; width: 2.2rem; margin-bottom: 0.15rem; }
  small { font-size: 0.88em; }
}
