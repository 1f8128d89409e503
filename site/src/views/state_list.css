dl {
  display: grid;
  grid-row: span 4;
  grid-template: subgrid / minmax(0, 1fr);
  margin: 0;
}

dl > div {
  display: flex;
  gap: 0.5rem;
  align-items: center;
  justify-content: space-between;
  margin-block: 1px;
  padding: 0.2rem 0.45rem;
  border-radius: calc(var(--radius) * 0.7);
}

dt { flex: none; color: var(--muted-foreground); font-size: 0.8rem }

dd {
  display: flex;
  gap: 0.25rem;
  align-items: center;
  justify-content: space-between;
  margin: 0;
  font-variant-numeric: tabular-nums;
  overflow-wrap: anywhere;
}

.mark { display: flex }
.wrong { background: var(--destructive-soft) }
.wrong dd { color: var(--destructive); font-weight: 550 }
.awaited { background: var(--warning-soft) }
.awaited dd { color: var(--warning) }

.verdict {
  display: grid;
  grid-template-columns: auto 1fr;
  gap: 0.35rem;
  align-content: start;
  margin: 0.4rem 0 0;
  padding: 0.5rem 0.45rem;
  border-top: 1px solid var(--border);
  font-size: 0.85rem;
  font-weight: 550;
  line-height: 1.25;
}

/* With room for the choices in one row, a column of labels serves them all. */
@container (width >= 52rem) {
  dt { position: absolute; clip-path: inset(50%) }
  dl > div { position: relative }
  dd { flex: 1 }
}
