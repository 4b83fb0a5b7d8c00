.slip {
  display: grid;
  gap: 1rem;
  max-width: 44rem;
  padding: clamp(0.9rem, 3vw, 2rem);
  border: 1px solid var(--border);
  border-top: 6px solid var(--cloth);
  border-radius: 4px;
  background: var(--card);
  box-shadow: 0 2px 10px #3b2f1014;
}
header { display: flex; flex-wrap: wrap; gap: 0.5rem 2rem; justify-content: space-between; }
.heading { color: var(--muted-foreground); }

table { width: 100%; font-size: 0.9rem; }
th, td { height: auto; padding: 0.2rem 0.4rem; border: 0; }
td.code { font-weight: 400; }
td q { display: block; color: var(--muted-foreground); overflow-wrap: anywhere; }

.day th {
  padding-top: 0.5rem;
  border-top: 1px dashed var(--manila-edge);
  color: var(--foreground);
  font-weight: 700;
}

tbody tr:last-child td { padding-bottom: 0.5rem; }
.top-up td { color: var(--good); }

.totals {
  display: grid;
  gap: 0.15rem;
  justify-self: end;
  width: min(16rem, 100%);
  margin: 0;
  padding-right: 0.4rem;
}

.totals div { display: flex; justify-content: space-between; }
.totals dd { margin: 0; font-variant-numeric: tabular-nums; }
.total { margin-top: 0.3rem; padding-top: 0.4rem; border-top: 3px double; }
.total > * { color: inherit; font: 700 1.35rem var(--font-heading); }

.held, .debt {
  padding: 0.6rem 0.9rem;
  border: 1px dashed var(--alarm);
  border-radius: 4px;
  font-size: 0.875rem;
}

.held h3, .debt h3 { color: var(--alarm); font-size: inherit; }
.held ul, .debt ul { margin: 0.2rem 0 0; padding: 0; list-style: none; }
.debt dl { display: flex; flex-wrap: wrap; gap: 0.25rem 2rem; margin: 0.2rem 0 0; }
.debt li { overflow-wrap: anywhere; }
.debt dd { margin: 0; font-variant-numeric: tabular-nums; }

footer {
  display: flex;
  gap: 3rem;
  margin-top: 1.5rem;
  color: var(--muted-foreground);
  font-size: 0.8rem;
}

footer span { flex: 1; padding-top: 0.2rem; border-top: 1px solid; }

/* A phone's screen has no room for this. */
@media print, (min-width: 34rem) {
  .from-to { white-space: nowrap; }
}

@media print {
  .slip { display: block; max-width: none; padding: 0; border: 0; box-shadow: none; }
  .slip > * + * { margin-top: 1rem; }
  .slip + .slip { break-before: page; }
  .totals { margin-left: auto; break-inside: avoid; }
  footer { padding-top: 2rem; }
}
