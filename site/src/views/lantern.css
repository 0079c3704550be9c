.shading { fill: #ffc94d47; stroke: #ffd97799; stroke-width: 1.5; stroke-linejoin: round; pointer-events: none; }

/* It hangs over the valance, above any chain, so lighting the lantern moves nothing. */
.lantern-sign {
  position: absolute;
  inset: 0.3rem 0 auto;
  display: flex;
  column-gap: 1rem;
  width: fit-content;
  margin: 0 auto;
  color: var(--chalk);
  pointer-events: none;
}
.lantern-sign:has(b) { padding: 0 0.8rem; border: 1px solid var(--brass); border-radius: 8px; background: var(--soot); }
b { color: var(--brass); }

@media (max-width: 640px) {
  .shading { stroke-width: 3; }
  .lantern-sign { top: -0.5rem; flex-direction: column; align-items: center; font-size: 0.9rem; line-height: 1.1; }
}
