#inspector {
  display: grid;
  grid-template-columns: repeat(auto-fit, minmax(9rem, 1fr));
  gap: 0.6rem 1.4rem;
  min-height: 5.8rem;
  margin: 0;
  padding-top: 0.8rem;
  border-top: 1px solid var(--border);
  font-size: 0.82rem;
}

dt { color: var(--foreground); font-weight: 600; }
.title { color: var(--primary-text); }
dd { margin: 0; color: var(--muted-foreground); }
