svg { width: 100%; max-width: 22rem; margin-inline: auto; overflow: visible; touch-action: none; user-select: none; }
text { fill: var(--muted-foreground); font-size: 10px; }

.segmented { display: flex; width: 100%; }
.segmented button { flex: 1; }
#price-rule { font-size: 0.8rem; font-weight: 400; }

.rule { stroke: var(--border); }
.area { fill: var(--chart-1); opacity: 0.1; }
.line { fill: none; stroke: var(--chart-1); stroke-width: 2.5; stroke-linejoin: round; }

.handle { outline: none; cursor: ns-resize; }
.handle text { fill: var(--foreground); font-weight: 600; }
.dot { fill: var(--card); stroke: var(--chart-1); stroke-width: 2.5; }
.reach { fill: var(--chart-1); opacity: 0; }
.handle:hover .reach, .handle:focus-visible .reach { opacity: 0.3; }
