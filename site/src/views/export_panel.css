#export { display: grid; grid-template-columns: minmax(0, 1fr); gap: 1rem 3.2rem; }
.about { display: grid; align-content: start; gap: 0.8rem; }
#crowded { display: grid; justify-items: start; gap: 0.6rem; }

.bid {
  display: inline-block;
  min-width: 3.2rem;
  border-radius: 5px;
  background: var(--fill);
  font-weight: 600;
  text-align: center;
}

@media screen {
  .ranges { max-height: 24rem; }
}

@media (min-width: 861px) {
  #export { grid-template-columns: minmax(0, 2fr) minmax(0, 3fr); }
}
