.timeline {
  margin: 0;
  overflow-x: auto;
  border: 1px solid var(--border);
  border-radius: calc(var(--radius) * 1.4);
  background: var(--card);
  font-size: 0.8rem;
  line-height: 1.3;
}

/* The rows hold the events, the proper track, the lines, the applied track and its notes. The first
   column holds the tracks' names, so a part's own column is its --start plus two. */
.grid {
  display: grid;
  grid-template-columns: max-content repeat(var(--columns), minmax(var(--column-width), 1fr));
  grid-template-rows: auto 1.6rem 4rem 1.6rem 3rem;
  min-width: min-content;
}

.event, .dot, .stub, .landing { grid-column: calc(var(--start) + 2) }
.band, .future { grid-column: calc(var(--start) + 2) / calc(var(--end) + 2) }
.proper { grid-row: 2 }
.applied { grid-row: 4 }

.lane {
  grid-column: 1;
  align-self: center;
  padding-inline: 0.9rem 1.1rem;
  color: var(--muted-foreground);
  font-weight: 550;
}

.future {
  grid-row: 1 / -1;
  margin-left: -0.9rem;
  padding: 0.9rem;
  border-left: 1px dashed var(--input);
  background: var(--muted);
  color: var(--muted-foreground);
  font-weight: 550;
}

.event, .landing { display: grid; min-width: 0; margin-left: -0.5rem; padding-inline: 0.3rem }
.event > *, .landing > * { overflow: hidden; text-overflow: ellipsis; white-space: nowrap }
.event small { color: var(--muted-foreground); font-size: 0.75rem }
.event span { min-height: 1lh }

.event {
  grid-row: 1;
  margin-block: 0.6rem 0.35rem;
  margin-right: 1.1rem;
  padding-block: 0.3rem;
  border-radius: calc(var(--radius) * 0.8);
}

.event.marked { background: var(--selected); color: var(--primary-text) }
.landing { grid-row: 5; align-content: start; padding-top: 0.35rem }
.landing strong { color: var(--tone) }

.band {
  display: flex;
  align-items: center;
  padding-left: 0.85rem;
  background: var(--secondary);
  color: var(--muted-foreground);
  font-weight: 550;
}

.is-active { background: color-mix(in srgb, var(--success-mark) 20%, var(--card)); color: var(--success) }
.is-past-due { background: color-mix(in srgb, var(--warning-mark) 22%, var(--card)); color: var(--warning) }
.is-canceled { background: var(--accent); color: var(--foreground) }

.dot {
  z-index: 1;
  align-self: center;
  width: 0.8rem;
  height: 0.8rem;
  margin-left: -0.4rem;
  border-radius: 50%;
  background: var(--tone, var(--foreground));
  box-shadow: 0 0 0 2px var(--card);
}

.dot.lost { border: 2px solid var(--destructive); background: var(--card) }

.stub {
  grid-row: 3;
  place-self: start;
  translate: -100%;
  padding: 0.2rem 0.3rem;
  font-size: 0.75rem;
}

svg { grid-area: 3 / 2 / 4 / -1; width: 100%; height: 100%; overflow: visible }

path {
  fill: none;
  stroke: var(--tone, var(--input));
  stroke-width: 2;
  vector-effect: non-scaling-stroke;
}

path.arrives-on_time { stroke-width: 1 }
path.arrives-substituted { stroke-dasharray: 5 4 }
.arrives-late, .arrives-again { --tone: var(--warning) }
.arrives-replayed, .arrives-substituted { --tone: var(--primary-text) }
.arrives-closing { --tone: var(--success) }
