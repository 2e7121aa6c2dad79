.heading {
  display: flex;
  align-items: center;
  justify-content: space-between;
  color: var(--muted-foreground);
  font-size: 0.72rem;
}

.budget { display: flex; align-items: center; gap: 0.5rem; }
.day { display: none; color: var(--muted-foreground); font-size: 0.7rem; }

/* There's room for seven digits and the cents. */
.budget input { width: calc(10ch + 1rem); padding-inline: 0.4rem; text-align: end; }

/* "(est.)" wraps, so that the grid doesn't shift under the pointer as that comes and goes. */
.ending { width: 9ch; color: var(--success); font-size: 0.78rem; font-weight: 600; line-height: 1.2; }
.ending.dry { color: var(--destructive); }

@media (max-width: 860px) {
  .budget { flex-direction: column; gap: 0.2rem; padding-inline: 1px; }
  .budget label { width: 100%; }
  .budget input { width: 100%; padding-inline: 0; font-size: 0.66rem; text-align: center; }

  /* The height is fixed so that the grid doesn't shift under a finger as the words change. */
  .ending { width: min-content; height: 2.4em; font-size: 0.7rem; }
  .ending.tall { height: 3.6em; }
}

/* A day's column is too narrow for a long budget, so the fields go four to a row, above the endings. */
@media (max-width: 600px) {
  .budget { display: contents; }
  .budget label { grid-column: span 7; gap: 0; margin-bottom: 0.3rem; padding-inline: 1px; }
  .budget input { font-size: min(0.85rem, 3.2vw); }
  .day { display: block; }
  .ending { grid-area: 3 / span 4; justify-self: center; margin-top: 0.5rem; }
}
