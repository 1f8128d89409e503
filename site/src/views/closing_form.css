.closing { width: 36rem }

form { display: grid; grid-template-columns: repeat(auto-fit, minmax(13rem, 1fr)); gap: 1rem }
hgroup, .caution, .values, footer { grid-column: 1 / -1; overflow-wrap: anywhere }
.caution { margin: 0 }
.values { display: grid; gap: 0.5rem }

section {
  container-type: inline-size;
  padding: 0.6rem;
  border: 1px solid var(--border);
  border-radius: calc(var(--radius) * 1.4);
}

h3 { padding: 0.2rem 0.45rem 0.4rem; font-size: 0.95rem }
