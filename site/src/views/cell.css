.cell {
  position: relative;
  display: grid;
  place-content: center;
  justify-items: center;
  margin: 2px 1px;
  overflow: hidden;
  border-radius: 5px;
  background-color: var(--fill, var(--plain-hour));
  font-size: min(0.75rem, 1.55cqw);
  font-weight: 600;
  letter-spacing: -0.03em;

  /* This keeps the cursor clear of the day labels, which stick to the top of a phone's screen. */
  scroll-margin-block: 2rem;
}

.night {
  position: absolute;
  inset: 0 0 0 var(--dusk);
  background-color: color-mix(in oklab, var(--tint) calc(var(--strength) * 0.25%), var(--night));
}

.evidence-thin, .evidence-thin .night { background-image: var(--hatching); }
.unseen, .unseen .night { background-image: var(--dots); background-size: 6px 6px; }

.missed::before {
  content: "★";
  z-index: 1;
  color: var(--star);
  font-size: 0.95rem;
  line-height: 1;
  text-shadow: 0 0 10px var(--star);
}

.figure { position: relative; line-height: 1.3; }
.figure:empty { display: none; }
.unreached .figure { color: white; }

/* This hour is half light and half dark, so its figure needs a ground of its own. */
.dusk .figure { padding-inline: 1px; border-radius: 3px; background: var(--fill); }

.worth {
  position: absolute;
  inset: auto 0 0;
  height: calc(var(--worth) * 0.26);
  background: var(--earning);
  opacity: 0.85;
}

.cell.layer-returns, .cell.layer-evidence { --fill: var(--plain-hour); color: var(--foreground); }
.cell.layer-returns { --fill: color-mix(in oklab, var(--earning) var(--worth), var(--plain-hour)); }
.cell.layer-evidence.evidence-solid { --fill: var(--solid-hour); }
.cell.layer-evidence.evidence-pooled { --fill: var(--pooled-hour); }

.tag {
  position: absolute;
  inset: auto 0 0;
  background: var(--fill);
  font-size: 0.6rem;
  line-height: 1.3;
  text-align: center;
}

.unfounded::after {
  content: "!";
  position: absolute;
  inset: 0 0 auto auto;
  padding-inline: 0.28rem;
  border-end-start-radius: 5px;
  background: var(--star);
  color: black;
  font-weight: 800;
  line-height: 1.15;
}

.current, [aria-selected="true"] { z-index: 1; box-shadow: 0 0 0 1px var(--card), 0 0 0 2.5px var(--ring); }

@media (max-width: 860px) {
  .cell { grid-auto-flow: column; align-items: center; gap: 2px; margin: 1px 2px; }
  .cell .figure { font-size: 0.7rem; }
  .night { inset: var(--dusk) 0 0; }
  .worth { inset: 0 auto 0 0; width: calc(var(--worth) * 0.16); height: auto; }
  .tag { line-height: 1; }
}
