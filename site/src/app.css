.page { display: grid; gap: 1rem; max-width: 100rem; margin-inline: auto; padding: 1.1rem 1.5rem 2rem; }
.page > * { min-width: 0; }

.masthead { display: flex; flex-wrap: wrap; align-items: center; gap: 0.75rem; }
.masthead hgroup { flex: 1 1 14rem; }
.masthead h1 { margin: 0; font-size: 1.3rem; letter-spacing: -0.02em; }
.masthead p { margin: 0; color: var(--muted-foreground); }
.paste { border: 1px solid var(--input); background: var(--card); }

.logo {
  display: grid;
  place-items: center;
  width: 2.7rem;
  height: 2.7rem;
  border-radius: 12px;
  background: var(--night);
  color: var(--star);
  font-size: 1.3rem;
}

.workspace, .assumptions, .suggesting, .outcomes { display: grid; gap: 1rem; }
.assumptions { grid-template-columns: repeat(auto-fit, minmax(17rem, 1fr)); }
.suggesting { grid-template-columns: repeat(auto-fit, minmax(min(22rem, 100%), 1fr)); }

@media (min-width: 1241px) {
  .workspace { grid-template-columns: minmax(0, 1fr) 18.5rem; }
  .assumptions { grid-template-rows: auto 1fr; }
  .outcomes { grid-template-columns: minmax(0, 2fr) minmax(0, 3fr); }
}

@media (max-width: 600px) {
  .page { padding-inline: 0.5rem; }
  .paste { margin-inline-start: auto; }
}
