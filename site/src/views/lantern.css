.shading { fill: #ffc94d47; stroke: #ffd97799; stroke-width: 1.5; stroke-linejoin: round; pointer-events: none; }

/* It hangs over the valance, above any chain, so lighting the lantern moves nothing. */
.lantern-sign {
  display: flex;
  grid-area: 1 / 1;
  place-self: start center;
  column-gap: 1rem;
  margin: 0.3rem 0 0;
  color: var(--chalk);
  pointer-events: none;
}
.lantern-sign:has(b) { padding: 0 0.8rem; border: 1px solid var(--brass); border-radius: 8px; background: var(--soot); }
b { color: var(--brass); }

@media (max-width: 640px) {
  .shading { stroke-width: 3; }
  .lantern-sign { margin-top: -0.5rem; flex-direction: column; align-items: center; font-size: 0.9rem; line-height: 1.1; }
}
