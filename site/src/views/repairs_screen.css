.repairs-screen {
  display: grid;
  grid-template-columns: minmax(0, 1fr) minmax(18rem, 24rem);
  gap: 2rem;
  align-items: start;
  padding: 1.1rem var(--gutter) 2rem;
}

.steps { display: grid; grid-template-columns: minmax(0, 1fr); gap: 0.75rem }
header { --gap: 0.5rem }
h1 { font-size: 1.35rem }
.id { font-family: var(--font-code); font-size: 0.8rem }
.alert { margin: 0 }
.doubts > div { flex: 1; min-width: 0; overflow-wrap: anywhere }
.doubts ul { max-height: 10rem; margin: 0.25rem 0 0; padding: 0; overflow: auto; list-style: none }
.doubts li { margin: 0 }

@media (width < 64rem) {
  .repairs-screen { grid-template-columns: minmax(0, 1fr) }
}
