.fields { display: grid; grid-template-columns: repeat(2, minmax(0, 1fr)); gap: 0.7rem; }
.fields input, .fields select { width: 100%; }

.shares { display: flex; height: 0.8rem; overflow: hidden; border-radius: 4px; }
.solid { background: var(--solid-hour); }
.pooled { background: var(--pooled-hour); }
.thin { background: var(--hatching), var(--plain-hour); }
.unseen { background: var(--dots) 0 0 / 6px 6px, var(--plain-hour); }

p { font-size: 0.8rem; }
#strengths { margin-top: -0.4rem; }
