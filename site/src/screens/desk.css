.desk {
  display: grid;
  margin-top: 1.5rem;
  grid-template-columns: repeat(auto-fit, minmax(min(22rem, 100%), 1fr));
  gap: 2rem;
  align-items: start;
}

.fields {
  display: grid;
  grid-template-columns: minmax(0, 3fr) minmax(9.5rem, 2fr);
  gap: 1rem;
  align-items: start;
}

#ticket::placeholder { font-family: var(--font-sans); font-weight: 400; }

.preview { display: grid; gap: 0.75rem; align-content: start; min-height: 11rem; }

.notes:not(:has(:global(li)))::before {
  content: "Nobody has claimed it yet.";
  color: var(--muted-foreground);
}

.blank {
  display: grid;
  gap: 0.35rem;
  place-content: center;
  justify-items: center;
  min-height: 11rem;
  padding: 1rem 2rem;
  border: 1.5px dashed var(--manila-edge);
  border-radius: 6px;
  background: color-mix(in srgb, var(--manila) 45%, transparent);
  color: var(--muted-foreground);
  text-align: center;
}
.blank :global(svg) { width: 2rem; height: 2rem; }
.forecast { max-width: none; }
