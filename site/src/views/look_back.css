b { color: var(--brass); }

/* With the curtain gone, only the tassels' numbers are left. */
.hindsight { pointer-events: none; }
.hindsight :global(.tassel path) { display: none; }

.rival, p { color: #ff8ae0; }
.rival polyline { fill: none; stroke: currentColor; stroke-width: 4.5; stroke-dasharray: 14 10; }
.rival path { stroke: currentColor; stroke-width: 2; }
.rival circle { fill: currentColor; }
.rival text { fill: var(--soot); font-size: 21px; font-weight: bold; dominant-baseline: central; }

.step-controls { display: flex; flex-wrap: wrap; align-items: center; gap: 0.5rem; min-height: 2.6rem; outline: none; }
.stepper { display: flex; align-items: center; }
output { min-width: 6.4rem; text-align: center; }
p { margin: 0; }

.steps { margin: 0; padding: 0; list-style: none; }
.steps li { display: flex; flex-wrap: wrap; justify-content: space-between; padding: 0 0.3rem; border-radius: 5px; line-height: 1.35; }
.steps li:last-child { background: #fbe9bb; }
.steps b { color: inherit; }
.steps em { width: 100%; color: #922437; font-size: 0.9rem; }

@media (max-width: 640px) {
  .rival polyline { stroke-width: 7; stroke-dasharray: 20 14; }
  .rival circle { r: 17px; }
  .rival text { font-size: 28px; }
  .step-controls { justify-content: space-between; }
}
