#export { display: grid; grid-template-columns: minmax(0, 1fr); gap: 1rem 3.2rem; }
.about { display: grid; align-content: start; gap: 0.8rem; }
#crowded { display: grid; justify-items: start; gap: 0.6rem; }

.bid {
  display: inline-block;
  min-width: 3.2rem;
  border-radius: 5px;
  background: var(--fill);
  font-weight: 600;
  text-align: center;
}

/* Two cautions go one above the other, and their row stays as tall as the rest. */
.cautions { display: grid; justify-items: end; gap: 2px; margin-block: -0.6rem; }
.cautions .badge { padding-block: 0; line-height: 1.1rem; }

@media screen {
  .ranges { max-height: 24rem; }
}

@media (min-width: 861px) {
  #export { grid-template-columns: minmax(0, 2fr) minmax(0, 3fr); }
}
