.curtain-call { display: flex; flex-wrap: wrap; align-items: center; gap: 0.5rem; min-height: 2.6rem; }
p { margin: 0 auto 0 0; font-size: 1.1rem; }
.stars { color: var(--brass); font-size: 1.5rem; line-height: 1; }
