.summary { display: grid; grid-template-columns: 1.3fr 1.3fr 1fr 0.8fr 0.8fr 1.4fr; gap: 0.6rem; margin: 0; }
.summary .panel { gap: 0; padding: 0.6rem 0.8rem; }

dt, .comparison, .note { color: var(--muted-foreground); font-size: 0.76rem; }
dd { margin: 0; font-variant-numeric: tabular-nums; }
.now { font-size: 1.45rem; font-weight: 650; letter-spacing: -0.02em; overflow-wrap: anywhere; }

/* A badge that appears during a stroke mustn't push the grid away from the pointer. */
.comparison { display: flex; align-items: center; gap: 0.4rem; height: 1.4rem; white-space: nowrap; }
.note { grid-column: 1 / -1; height: 1.2rem; white-space: nowrap; }

@media (max-width: 1240px) {
  .summary { grid-template-columns: repeat(3, 1fr); }
}

@media (max-width: 760px) {
  .summary { grid-template-columns: 1fr; gap: 0; border: 1px solid var(--border); border-radius: 14px; background: var(--card); padding-block: 0.3rem; }
  .summary .panel { display: grid; grid-template-columns: 1fr auto; align-items: center; padding-block: 0.15rem; border: 0; }
  dt { color: var(--foreground); font-weight: 600; }
  .now { grid-area: 1 / 2 / 3; font-size: 1.15rem; }
}
