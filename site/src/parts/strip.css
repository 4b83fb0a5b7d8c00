.strip { display: inline-flex; flex-wrap: wrap; gap: 3px; vertical-align: middle; }

.cell {
  display: inline-grid;
  place-items: center;
  width: 1.3rem;
  height: 1.3rem;
  border: 1.5px solid var(--state);
  border-radius: 4px;
  background: var(--state);
  color: var(--background);
  font: 700 0.8rem/1 var(--font-sans);
}
.cell[data-state="open"] { background: none; }

.cell[data-state="started"] {
  background: linear-gradient(90deg, var(--state) 50%, transparent 50%);
}

.cell[data-state="unclaimed"] {
  border-style: dashed;
  background: var(--state-wash);
  color: var(--state);
}

.legend { display: flex; flex-wrap: wrap; gap: 0.4rem 1.1rem; padding: 0; list-style: none; }

.legend li {
  display: flex;
  gap: 0.4rem;
  align-items: center;
  margin: 0;
  color: var(--muted-foreground);
  font-size: 0.85rem;
}

.legend .cell { width: 1rem; height: 1rem; font-size: 0.65rem; }
