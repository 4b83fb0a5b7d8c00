.stub {
  display: flex;
  flex-direction: column;
  border: 1px solid var(--manila-edge);
  border-radius: 6px;
  background: var(--manila);
  box-shadow: 0 1px 2px #3b2f1018;
  break-inside: avoid;
}

.face { display: flex; gap: 0.75rem; justify-content: space-between; padding: 0.75rem 0.9rem; }
.face:not(:last-child) { border-bottom: 1.5px dashed var(--manila-edge); }
.about { display: grid; align-content: start; min-width: 0; overflow-wrap: anywhere; }
.about strong { margin-bottom: 0.2rem; font: 700 1.15rem/1.2 var(--font-heading); }
.about small { color: var(--muted-foreground); }
.scan { display: grid; flex: none; gap: 2px; justify-items: end; font-size: 0.85rem; }
.count b { font-size: 1.15rem; line-height: 1; }
.scan :global(.barcode) { width: 8rem; height: 1.6rem; margin-right: -0.4rem; fill: currentColor; }

.claimants { margin: 0; padding: 0; list-style: none; font-size: 0.875rem; }
.claimants:empty { display: none; }
.claimants li { display: flex; gap: 0.75rem; justify-content: space-between; margin: 0; }
.claimants span:last-child { color: var(--muted-foreground); white-space: nowrap; }

@media print {
  .stub { border: 1px dashed #777; border-radius: 0; background: none; box-shadow: none; }
  .scan :global(.barcode) { width: 42mm; height: 9mm; }
}
