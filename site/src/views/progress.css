.progress {
  display: flex;
  flex-wrap: wrap;
  gap: 0.5rem 2rem;
  align-items: center;
  justify-content: space-between;
  padding: 0.6rem var(--gutter);
  border-bottom: 1px solid var(--border);
  font-variant-numeric: tabular-nums;
}

.decided { margin: 0; color: var(--muted-foreground) }
.decided strong { color: var(--foreground); font-size: 1.15rem }
.tally { display: grid; flex: 1 1 22rem; gap: 0.3rem }
.preview .stats { display: grid; grid-template-columns: repeat(3, 1fr); gap: 1rem }
.preview .tally { flex: none }

ul { display: flex; flex-wrap: wrap; gap: 0 1.1rem; margin: 0; padding: 0; list-style: none }
li { margin: 0; color: var(--muted-foreground); font-size: 0.85rem }
li strong { color: var(--foreground) }

li::before {
  content: "";
  display: inline-block;
  width: 0.55rem;
  height: 0.55rem;
  margin-inline-end: 0.35rem;
  border-radius: 50%;
  background: var(--tone);
}

.bar { display: flex; height: 0.45rem; overflow: hidden; border-radius: 1rem }
.bar span { background: var(--tone) }

.is-already_right { --tone: color-mix(in srgb, var(--input) 70%, var(--background)) }
.is-repaired { --tone: var(--success-mark) }
.is-differs { --tone: color-mix(in srgb, var(--destructive) 75%, var(--background)) }

@media (prefers-reduced-motion: no-preference) {
  .bar span { transition: flex-grow 400ms }
}

@media (width < 48rem) {
  .progress { column-gap: 0.5rem }
  .progress > .tally { order: 1 }
  .decided strong { font-size: 1rem }
}
