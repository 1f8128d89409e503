.queue-screen {
  display: grid;
  grid-template: minmax(0, 1fr) / clamp(16rem, 23vw, 21rem) minmax(0, 1fr);
  height: 100%;
}

.side {
  display: grid;
  grid-template: auto minmax(0, 1fr) / minmax(0, 1fr);
  border-inline-end: 1px solid var(--border);
}

.finder {
  display: grid;
  gap: 0.5rem;
  padding: 0.75rem;
  border-bottom: 1px solid var(--border);
}

.finder .segmented { display: flex; width: 100% }
.finder button { flex: auto; padding-inline: 0.4rem }

ul { margin: 0; padding: 0; overflow: auto; list-style: none }
li { margin: 0 }

.failure {
  display: grid;
  grid-template-columns: minmax(0, 1fr) auto;
  gap: 0.1rem 0.5rem;
  align-content: center;
  align-items: center;
  width: 100%;
  height: 56px;
  padding-inline: 1rem 0.75rem;
  border-bottom: 1px solid var(--border);
  border-radius: 0;
  text-align: start;
  outline-offset: -2px;
}

.failure:hover { background: var(--muted) }
.failure[aria-current="true"] { background: var(--selected); box-shadow: inset 3px 0 var(--primary) }
.failure strong, .failure small { overflow: hidden; text-overflow: ellipsis; white-space: nowrap }
.failure small { color: var(--muted-foreground) }
.failure[aria-current="true"] .badge { background: var(--card) }
.badge, .hint, .when { justify-self: end }
.hint { color: var(--muted-foreground); font-size: 0.8rem }
.hint.danger { color: var(--destructive); font-weight: 550 }

@media (width < 48rem) {
  .queue-screen { display: block; height: auto }
  .side { height: 16rem; border-inline-end: 0; border-bottom: 1px solid var(--border) }
}
