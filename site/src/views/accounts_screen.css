.accounts { padding: 1.1rem var(--gutter) 2rem }
.summary { color: var(--muted-foreground); font-size: 0.85rem }
.summary > * { white-space: nowrap }

mark {
  padding: 0.1rem 0.25rem;
  border-radius: 0.25rem;
  background: var(--destructive-soft);
  color: var(--destructive);
  font-weight: 600;
}
