.cell {
  position: relative;
  display: grid;
  place-content: center;
  justify-items: center;
  margin: 2px 1px;
  overflow: hidden;
  border-radius: 5px;
  background-color: var(--fill, var(--plain-hour));
  font-size: 0.7rem;
  font-weight: 600;
  letter-spacing: -0.03em;
}

.night {
  position: absolute;
  inset: 0 0 0 var(--dusk);
  background-color: color-mix(in oklab, var(--tint) calc(var(--strength) * 0.25%), var(--night));
}

.thin, .thin .night { background-image: var(--hatching); }

.missed::before {
  content: "★";
  z-index: 1;
  color: var(--star);
  font-size: 0.95rem;
  line-height: 1;
  text-shadow: 0 0 10px var(--star);
}

.figure { position: relative; line-height: 1.3; }
.figure:empty { display: none; }
.unreached .figure { color: white; }

/* This hour is half light and half dark, so its figure needs a ground of its own. */
.dusk .figure { padding-inline: 1px; border-radius: 3px; background: var(--fill); }

.current, [aria-selected="true"] { z-index: 1; box-shadow: 0 0 0 1px var(--card), 0 0 0 2.5px var(--ring); }

@media (max-width: 860px) {
  .cell { grid-auto-flow: column; align-items: center; gap: 2px; margin: 1px 2px; }
  .night { inset: var(--dusk) 0 0; }
}
