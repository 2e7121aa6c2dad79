.top, .offer, .legend, .legend li, .unfounded { display: flex; align-items: center; }
.top, .unfounded { flex-wrap: wrap; justify-content: space-between; gap: 0.6rem 1rem; }
.offer { gap: 0.7rem; margin-inline-start: auto; }
#offer { max-width: 17rem; font-size: 0.8rem; text-align: end; }
.layer { margin: 0; padding: 0; }

.legend {
  flex-wrap: wrap;
  gap: 0.3rem 1.1rem;
  margin: 0;
  padding: 0;
  color: var(--muted-foreground);
  font-size: 0.78rem;
}

.legend li { gap: 0.35rem; margin: 0; }
.legend .hint { margin-inline-end: auto; color: var(--foreground); font-weight: 600; }

i {
  width: 1rem;
  height: 1rem;
  border-radius: 3px;
  background-color: var(--plain-hour);
  font: normal 0.7rem/1rem sans-serif;
  text-align: center;
}

.key-worth { background-image: linear-gradient(transparent 60%, var(--earning) 60%); }
.key-earning { background-color: var(--earning); }
.key-solid { background-color: var(--solid-hour); }
.key-pooled { background-color: var(--pooled-hour); }
.key-night { background-color: var(--night); color: var(--star); }
.key-thin { background-image: var(--hatching); }
.key-unseen { background-image: var(--dots); background-size: 6px 6px; }
