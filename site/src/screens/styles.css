.style { position: relative; display: grid; gap: 0.25rem; color: inherit; text-decoration: none; }
.style:hover { border-color: var(--primary); }

.style > :global(svg) {
  position: absolute;
  top: 1.2rem;
  right: 1.2rem;
  width: 2.2rem;
  height: 2.2rem;
  color: var(--manila-edge);
  stroke-width: 1.25;
}

.style h2 { padding-right: 2.5rem; }
.code { color: var(--primary-text); }
