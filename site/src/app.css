.app {
  display: grid;
  grid-template: auto minmax(0, 1fr) / minmax(0, 1fr);
  height: 100dvh;
}

.top {
  display: flex;
  align-items: center;
  gap: 0 2rem;
  min-height: 3.25rem;
  padding-inline: var(--gutter);
  border-bottom: 1px solid var(--border);
  background: var(--sidebar);
}

.name {
  display: flex;
  align-items: center;
  gap: 0.5rem;
  font-size: 1.05rem;
  font-weight: 650;
  white-space: nowrap;
}

.name :global(svg) { color: var(--primary-text) }

.top :global([role="tablist"]) { align-self: stretch; margin: 0; border: 0; box-shadow: none }

.tools { display: flex; margin-inline-start: auto }

main { display: flex; flex-direction: column }
.screen { flex: 1 1 0; margin: 0; padding: 0; overflow: auto }
