.tally {
  margin-right: auto;
  color: var(--muted-foreground);
  font-size: 0.875rem;
  white-space: nowrap;
}

@media print {
  .cards { grid-template-columns: 1fr 1fr; gap: 0; }
  .to-print { break-inside: avoid; }
}
