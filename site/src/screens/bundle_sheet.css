.sheet { display: grid; grid-template-columns: repeat(auto-fill, minmax(min(18rem, 100%), 1fr)); gap: 1rem; }
.notes { display: flex; flex: 1; flex-direction: column; gap: 0.6rem; padding: 0.7rem 0.9rem; }
.notes footer { display: flex; gap: 0.75rem; align-items: center; margin-top: auto; }
.tally { margin-right: auto; color: var(--muted-foreground); font-size: 0.875rem; white-space: nowrap; }

@media print {
  .sheet { grid-template-columns: 1fr 1fr; gap: 0; }
  .to-print { break-inside: avoid; }
}
