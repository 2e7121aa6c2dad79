.toolbar, .swatches, .fine, .history, output { display: flex; align-items: center; }
.toolbar { flex-wrap: wrap; gap: 0.5rem 1rem; }
.swatches { flex: 0 1 30rem; gap: 0.3rem; min-width: 0; }
.history { margin-inline-start: auto; }

.swatch {
  flex: 1;
  min-width: 0;
  padding-inline: 0;
  border: 0;
  background: var(--fill, var(--plain-hour));
  font-size: clamp(0.66rem, 2.6vw, 0.8rem);
  font-weight: 600;
}

.swatch[aria-pressed="true"] { box-shadow: 0 0 0 1px var(--card), 0 0 0 3px var(--foreground); }

.fine { gap: 0.5rem; }
.fine input { width: min(6rem, 19vw); }
output { gap: 0.3rem; min-width: 4.2rem; font-weight: 600; font-variant-numeric: tabular-nums; }
