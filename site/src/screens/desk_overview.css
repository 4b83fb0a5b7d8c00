dd a { color: inherit; text-decoration: none; }
dd a:hover { text-decoration: underline; }
dd a.danger { color: var(--alarm); }
ol { max-width: 36rem; }
li { gap: 1rem; }
li > div { flex: 1; }
li > :global(svg) { width: 1.5rem; height: 1.5rem; color: var(--manila-edge); }
.done > :global(svg) { color: var(--good); }
