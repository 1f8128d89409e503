.correction { width: 40rem }

form { display: grid; grid-template-columns: repeat(auto-fit, minmax(14rem, 1fr)); gap: 1.25rem }
hgroup, footer { grid-column: 1 / -1; overflow-wrap: anywhere }
.fields { display: grid; gap: 0.6rem }
.fill { margin-inline-end: auto }

.result {
  container-type: inline-size;
  align-self: start;
  margin: 0;
  padding: 0.6rem;
  border: 1px solid var(--border);
  border-radius: calc(var(--radius) * 1.4);
}

h3 {
  display: flex;
  align-items: center;
  justify-content: space-between;
  min-height: 2rem;
  padding-inline: 0.45rem;
  font-size: 0.95rem;
}
