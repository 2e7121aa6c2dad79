@import "stet/look";

@palette { color: #4f46c8 }

:root {
  --radius: 8px;
  --plain-hour: light-dark(#eeedf3, #383845);
  --night: light-dark(#1f1c47, #090818);
  --star: #ffcf4d;
  --raised: light-dark(#ff9440, #b4520c);
  --lowered: light-dark(#5ab0f5, #1a6bb8);
  --earning: light-dark(#3fc48c, #10784d);
  --solid-hour: light-dark(#b3aef5, #5148b8);
  --pooled-hour: light-dark(#dedbfb, #3b376e);
  --hatching: repeating-linear-gradient(135deg, transparent 0 5px, #8885a055 5px 6.5px);
  --dots: radial-gradient(#8178f0aa 1px, transparent 1.5px);
}

html, body { background: light-dark(#f5f4f9, #121218); }

.panel {
  display: flex;
  flex-direction: column;
  gap: 0.8rem;
  min-width: 0;
  padding: 1rem clamp(0.7rem, 2vw, 1.1rem);
  border: 1px solid var(--border);
  border-radius: 14px;
  background: var(--card);
}

.panel h2 { margin: 0; font-size: 1rem; }
.panel p { margin: 0; }

/* A strip with one percentage to set. */
.panel.setting { flex-flow: row wrap; align-items: center; padding-block: 0.7rem; }
.setting label { font: inherit; }
.setting .input { width: 6rem; }
.setting input { text-align: end; }
.setting p { flex: 1 1 16rem; font-size: 0.8rem; }

/* A bid's color deepens with --strength, which is its size in percent. */
.bid-color {
  --tint: var(--raised);
  --fill: color-mix(in oklab, var(--tint) min(var(--strength) * 4%, 20% + var(--strength) * 0.8%), var(--plain-hour));
  color: var(--foreground);
}

.bid-color.lowered { --tint: var(--lowered); }
.bid-color.paused { --fill: #6b6a78; color: white; }
