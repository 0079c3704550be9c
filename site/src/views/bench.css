.bench { display: flex; flex-wrap: wrap; align-items: center; justify-content: space-between; gap: 0.6rem 1rem; }
.tools { display: flex; align-items: center; gap: 0.35rem; }
output { min-width: 5.4rem; text-align: center; white-space: nowrap; }
output b { color: var(--brass); }
