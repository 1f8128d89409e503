.log-screen {
  display: grid;
  grid-template-columns: minmax(0, 1fr);
  gap: 2.5rem;
  max-width: 72rem;
  margin-inline: auto;
  padding: 2.5rem var(--gutter) 4rem;
}

.intro {
  display: grid;
  grid-template-columns: minmax(0, 5fr) minmax(0, 7fr);
  gap: 2.5rem;
  align-items: center;
}

.intro h1 {
  font-size: clamp(1.8rem, 3.2vw, 2.5rem);
  line-height: 1.1;
  letter-spacing: -0.03em;
  text-wrap: balance;
}

.intro p {
  margin-block: 1rem 1.25rem;
  color: var(--muted-foreground);
  font-size: 1.1rem;
}

.paste {
  --code-min-height: 11rem;
  --code-max-height: 22rem;
  display: grid;
  grid-template-columns: minmax(0, 1fr);
  gap: 0.75rem;
}

.direction { margin: 0 }

.problems,
.ignored,
.unknown-types {
  margin: 0;
  padding: 0.75rem 1rem;
  border-radius: var(--radius);
  overflow-wrap: anywhere;
}

.problems {
  list-style: none;
  background: var(--destructive-soft);
}

.problems strong { color: var(--destructive) }
.ignored, .unknown-types { background: var(--warning-soft) }
.ignored { max-height: 10rem; overflow: auto }

@media (width < 56rem) {
  .intro { grid-template-columns: minmax(0, 1fr); gap: 1.5rem }
}
