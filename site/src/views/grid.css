.board {
  display: grid;
  grid-template:
    ".    hours heading" auto
    "days cells ends" auto / auto minmax(0, 1fr) auto;
  gap: 0.25rem 0.6rem;
  font-variant-numeric: tabular-nums;
}

.hour-labels, .day-labels, .day-ends, #hours {
  display: grid;
  grid-auto-columns: minmax(0, 1fr);
  grid-auto-rows: minmax(0, 1fr);
}

.hour-labels {
  grid-area: hours;
  grid-auto-flow: column;
  place-items: center;
  color: var(--muted-foreground);
  font-size: 0.72rem;
}

.day-labels { grid-area: days; align-items: center; font-weight: 600; }
.day-ends { grid-area: ends; }
.ends-heading { grid-area: heading; }

#hours {
  container-type: inline-size;
  grid-area: cells;
  grid-template: repeat(7, 3.1rem) / repeat(24, minmax(0, 1fr));
  border-radius: 6px;
  outline-offset: 2px;
  cursor: crosshair;
  user-select: none;

  /* A finger paints with a tap or by setting off sideways, and can still scroll the page. */
  touch-action: pan-y;
}

[role="row"] { display: contents; }

/* This takes a press on its cell, or on the gap round it. */
.target { display: grid; grid-template: minmax(0, 1fr) / minmax(0, 1fr); }

/* On a phone, the days go across and the hours go down. */
@media (max-width: 860px) {
  .board {
    grid-template:
      ".     heading" auto
      ".     ends" auto
      ".     days" auto
      "hours cells" auto / auto minmax(0, 1fr);
    column-gap: 0.3rem;
  }

  .hour-labels { grid-auto-flow: row; }
  .day-labels, .day-ends { grid-auto-flow: column; text-align: center; }
  .day-labels { position: sticky; top: 0; z-index: 2; background: var(--card); }

  #hours { grid-template: repeat(24, 2.1rem) / repeat(7, minmax(0, 1fr)); grid-auto-flow: column; }
}

/* These columns divide evenly among four budgets, or seven endings. */
@media (max-width: 600px) {
  .day-ends { grid-template: repeat(3, auto) / repeat(28, minmax(0, 1fr)); grid-auto-flow: row; }
}
