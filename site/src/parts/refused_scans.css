.refused {
  padding: 0.6rem 0.6rem 0.4rem 0.9rem;
  border: 1px solid var(--alarm);
  border-radius: 6px;
  background: color-mix(in srgb, var(--alarm) 7%, transparent);
}

strong { color: var(--alarm); }
ul { margin: 0.25rem 0 0; padding: 0; list-style: none; }
li { display: flex; gap: 0.75rem; align-items: center; margin: 0; overflow-wrap: anywhere; }
.code { flex: none; min-width: 7ch; max-width: 45%; white-space: normal; }
.reason { flex: 1; font-size: 0.875rem; }
