.app {
  display: grid;
  grid-template: auto minmax(0, 1fr) / minmax(0, 1fr);
  height: 100dvh;
}

.top {
  display: flex;
  align-items: center;
  gap: 0 2rem;
  min-height: 3.25rem;
  padding-inline: var(--gutter);
  border-bottom: 1px solid var(--border);
  background: var(--sidebar);
}

.name {
  display: flex;
  align-items: center;
  gap: 0.5rem;
  font-size: 1.05rem;
  font-weight: 650;
  white-space: nowrap;
}

.name :global(svg) { color: var(--primary-text) }

.top :global([role="tablist"]) { align-self: stretch; margin: 0; border: 0; box-shadow: none }

.tools { display: flex; margin-inline-start: auto }

main { display: flex; flex-direction: column }
.held-back { margin: 0; padding-inline: var(--gutter); border-radius: 0 }
.screen { flex: 1 1 0; margin: 0; padding: 0; overflow: auto }

@media (width < 48rem) {
  .top { flex-wrap: wrap; column-gap: 0.5rem; padding-top: 0.4rem }
  .name { min-height: 2.5rem }
  .top :global([role="tablist"]) { order: 1; width: 100% }

  /* A phone has no room to keep the progress in sight, so it scrolls away with the rest. */
  main { display: block; overflow: auto }
  .screen { overflow: visible }
}
