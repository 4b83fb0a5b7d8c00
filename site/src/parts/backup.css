.notice {
  max-width: none;
  display: flex;
  flex-flow: row wrap;
  gap: 0.4rem 1rem;
  align-items: center;
  justify-content: space-between;
  padding: 0.45rem 0.5rem 0.45rem 0.9rem;
}

.notice button { border: 1px solid var(--border); background: var(--background); }
.link + .link { margin-left: 0.75rem; }
