.pane {
  container-type: inline-size;
  display: grid;
  grid-template-columns: minmax(0, 1fr);
  grid-auto-rows: max-content;
  gap: 0.75rem;
  align-content: start;
  padding: 1.1rem var(--gutter) 2rem;
  overflow: auto;
}

header {
  display: flex;
  flex-wrap: wrap;
  gap: 0.5rem 1rem;
  align-items: center;
  justify-content: space-between;
}

hgroup { flex: 1 1 16rem; overflow-wrap: anywhere }
h1 { font-size: 1.35rem }
hgroup strong { color: var(--foreground) }
.pager { --gap: 0.5rem }

.caution { margin: 0; overflow-wrap: anywhere }

.advice {
  --tone: var(--primary-text);
  display: grid;
  grid-template-columns: auto 1fr;
  gap: 0.6rem;
  margin: 0;
  padding: 0.65rem 0.9rem;
  border-radius: var(--radius);
  background: var(--selected);
  overflow-wrap: anywhere;
}

.advice.revives { --tone: var(--destructive); background: var(--destructive-soft) }
.advice :global(svg) { margin-top: 0.15rem; color: var(--tone) }
