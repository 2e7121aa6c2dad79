.paste { width: 42rem; max-width: calc(100vw - 1.5rem); }
.source { display: grid; justify-items: start; gap: 0.5rem; padding: 0; border: 0; }

textarea {
  width: 100%;
  height: 11rem;
  field-sizing: fixed;
  font: 0.8rem/1.5 ui-monospace, monospace;
  white-space: pre;
}

#reading { overflow-wrap: anywhere; }
#reading:empty { display: none; }

.details {
  display: grid;
  grid-template-columns: repeat(auto-fit, minmax(14rem, 1fr));
  align-items: start;
  gap: 0.8rem;
}
