.leftovers {
  border: 1px solid var(--border);
  border-radius: calc(var(--radius) * 1.4);
  background: var(--card);
}

header { padding: 0.75rem 1rem }
ul { max-height: 70dvh; margin: 0; padding: 0; overflow: auto; list-style: none }

li {
  display: grid;
  gap: 0.1rem;
  justify-items: start;
  margin: 0;
  padding: 0.7rem 1rem;
  border-top: 1px solid var(--border);
  overflow-wrap: anywhere;
}

.link { font-weight: 600 }
.gap { color: var(--destructive) }
.offer { margin-top: 0.4rem }
.close-all { width: 100% }
