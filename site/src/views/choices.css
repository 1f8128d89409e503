/* Every column shares these rows: a heading, four values, a verdict and a button. */
.choices {
  display: grid;
  grid-template-columns: auto repeat(2, minmax(0, 2fr)) repeat(3, minmax(0, 3fr));
  column-gap: 0.6rem;
}

.column {
  display: grid;
  grid-row: span 7;
  grid-template: subgrid / minmax(0, 1fr);
  padding-block: 0.5rem 0.65rem;
}

.labels { align-items: center; color: var(--muted-foreground); font-size: 0.85rem }

h2 {
  display: flex;
  gap: 0.4rem;
  align-items: center;
  justify-content: space-between;
  min-height: 2rem;
  padding-inline: 0.45rem;
  font-size: 0.95rem;
  white-space: nowrap;
}

.now h2, .proper h2 { color: var(--muted-foreground); font-weight: 550 }

.option {
  padding-inline: 0.5rem;
  border: 1px solid var(--border);
  border-radius: calc(var(--radius) * 1.4);
  background: var(--card);
}

.option.advised { border-color: color-mix(in srgb, var(--primary) 50%, var(--border)) }
.option.chosen { border-color: var(--primary); box-shadow: 0 0 0 1px var(--primary) }
.option footer { display: flex; grid-row: 7; gap: 0.35rem }
.option footer > :first-child { flex: 1 }

.closed { border-style: dashed; background: none; color: var(--muted-foreground) }

.closed p {
  display: grid;
  grid-row: 2 / 7;
  gap: 0.5rem;
  place-content: center;
  justify-items: center;
  padding: 0.5rem;
  text-align: center;
}

.footnote { flex-wrap: nowrap; min-height: 1.75rem }
.footnote button { flex: none }

@container (width < 52rem) {
  .choices { grid-template-columns: repeat(auto-fit, minmax(11.5rem, 1fr)); row-gap: 0 }
  .labels { display: none }
  .column { margin-bottom: 0.6rem }
}

@container (37rem <= width < 52rem) {
  .choices { grid-template-columns: repeat(6, minmax(0, 1fr)) }
  .now, .proper { grid-column: span 3 }
  .option { grid-column: span 2 }
}
