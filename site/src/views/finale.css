/* Each rule gives the finished arch, and its animation gives the way there. The curtain rises for
   the first 1.5 seconds, the chain turns over at 2.6, and the stones are laid from 4.1. */
.outdoors { animation: fade-in 1.4s 2.6s backwards; }
.turning { scale: 1 -1; animation: turn-over 1.5s 2.6s ease-in-out backwards; }
.turning .load { opacity: 0; animation: fade-out 0.6s 5.7s backwards; }
.turning .links { opacity: 0.55; animation: fade-out 1s 5.7s backwards; }
.stone { animation: lay 0.35s calc(4.1s + var(--progress) * 1.4s) ease-in backwards; }
.pinnacle { animation: raise 0.7s 5.8s ease-out backwards; }
.medallion { animation: fade-in 0.6s 5.8s backwards; }

@keyframes fade-in { from { opacity: 0; } }
@keyframes fade-out { from { opacity: 1; } }
@keyframes turn-over { from { scale: 1 1; } }
@keyframes lay { from { opacity: 0; translate: 0 -40px; } }
@keyframes raise { from { scale: 1 0; } }

.links { fill: none; stroke-linecap: round; stroke-linejoin: round; }
.open-links { stroke: #d9a441; stroke-width: 9; stroke-dasharray: 6 14; }
.link-holes { stroke: #4b3a26; stroke-width: 4; stroke-dasharray: 6 14; }
.edge-links { stroke: #b07c26; stroke-width: 3; stroke-dasharray: 12 8; stroke-dashoffset: -7; }

.stone, .pinnacle, .pier { stroke: #6d5639; stroke-width: 1.2; stroke-linejoin: round; }
.shade-0 { fill: #ecdab4; }
.shade-1, .plinth { fill: #dcc497; }
.shade-2 { fill: #cfb485; }
.knuckle { fill: #faf0d9; }
.spire { fill: #a8432f; stroke: #5f2216; }

.medallion circle { stroke: var(--dark-brass); stroke-width: 1.5; }
.medallion text { fill: #2a1608; font-size: 21px; font-weight: bold; dominant-baseline: central; }
