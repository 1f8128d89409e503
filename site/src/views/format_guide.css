.guide {
  display: grid;
  grid-template-columns: repeat(auto-fit, minmax(min(24rem, 100%), 1fr));
  gap: 2rem 3rem;
  padding-top: 2rem;
  border-top: 1px solid var(--border);
}

dl {
  display: grid;
  grid-template-columns: 8.5rem 1fr;
  gap: 0.45rem 1rem;
  margin-top: 0.75rem;
}

dt {
  color: var(--foreground);
  font-family: var(--font-code);
  font-size: 0.85rem;
}

dd { margin: 0; color: var(--muted-foreground) }
