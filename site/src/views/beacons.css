circle { fill: none; stroke: var(--chalk); stroke-width: 2.5; pointer-events: none; animation: pulse 0.9s ease-in-out infinite alternate; }

@keyframes pulse { to { scale: 1.3; opacity: 0.3; } }
