#spending { --good: color-mix(in srgb, var(--star) 24%, transparent); justify-content: space-between; }

header, ul, li { display: flex; align-items: center; }
header { justify-content: space-between; gap: 1rem; }
select { width: auto; }

svg { width: 100%; max-width: 36rem; margin-inline: auto; }
text { fill: var(--muted-foreground); font-size: 11px; }
polyline { fill: none; stroke-linejoin: round; }

.good { fill: var(--good); shape-rendering: crispEdges; }
.rule { stroke: var(--border); }
.limit { stroke: var(--destructive); }
.limit-label { fill: var(--destructive); font-weight: 600; }
.before { stroke: var(--muted-foreground); stroke-width: 2; stroke-dasharray: 5 4; }
.after { stroke: var(--chart-1); stroke-width: 3; }

ul { flex-wrap: wrap; gap: 0.3rem 1.1rem; margin: 0; padding: 0; font-size: 0.78rem; }
li { gap: 0.35rem; margin: 0; color: var(--muted-foreground); }
i { width: 1rem; }
.key-before { border-top: 2px dashed; }
.key-after { border-top: 3px solid var(--chart-1); }
.key-good { height: 1rem; border-radius: 3px; background: var(--good); }
