.route { display: flex; gap: 0.5rem; }
.thread { flex: none; }
.thread path { fill: none; stroke: var(--primary-text); stroke-width: 2; stroke-dasharray: 6 4; }
.thread circle { fill: var(--thread); stroke: var(--primary-text); stroke-width: 2; }

.operations { flex: 1; gap: 0; min-width: 0; margin: 0; }

.operations > :global(li) {
  box-sizing: border-box;
  height: 56px;
  margin: 0;
  padding-block: 0;
  border-width: 0 0 1px;
  border-radius: 0;
  background: var(--background);
  box-shadow: none;
}

.operation { display: flex; flex: 1; gap: 0.75rem; align-items: center; min-width: 0; }
.operation > div { display: grid; flex: 1; min-width: 0; }
.operation > div > * { overflow: hidden; text-overflow: ellipsis; white-space: nowrap; }
.operation small, .operation .code { color: var(--muted-foreground); }
.rate strong { color: var(--primary-text); }

@media (max-width: 40rem) {
  .route, .operation { gap: 0.25rem; }
  .rate { padding-inline: 0.4rem; }
  .rate > :global(svg) { display: none; }
}
