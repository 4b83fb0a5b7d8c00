.shell > header { background: var(--cloth); color: #fff; }
.brand { color: #fff; font: 700 1.35rem var(--font-heading); }
.brand :global(svg) { color: var(--thread); }
nav { background: var(--cloth); }
nav a { color: #cfd5f2; }
nav a:hover, nav a[aria-current] { background: #ffffff1c; color: #fff; }
nav a[aria-current] :global(svg) { color: var(--thread); }
nav a { position: relative; }

.count {
  position: absolute;
  top: 0.2rem;
  right: 0.4rem;
  padding: 0 0.45rem;
  border-radius: 1rem;
  background: var(--thread);
  color: #1f2a63;
  font-size: 0.75rem;
  font-weight: 700;
}

.tools { --gap: 0.15rem; }
.tools > :global(button) { color: #cfd5f2; }
.tools > :global(button:hover:enabled) { background: #ffffff1c; color: #fff; }
header :focus-visible { outline-color: var(--thread); }

@media screen and (min-width: 48rem) {
  /* A line of topstitching runs down the edge of the side bar. */
  .shell > header {
    padding-right: 1.4rem;
    background: repeating-linear-gradient(var(--thread) 0 8px, transparent 0 14px) right 7px top / 1.5px 100% no-repeat, var(--cloth);
  }
  .count { position: static; margin-left: auto; }
}

@media print {
  .shell > header { display: none; }
}
