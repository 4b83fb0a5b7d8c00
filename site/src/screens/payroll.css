/* A worker's name opens her slip, so it should look like a link. */
.row-link { color: var(--primary-text); text-decoration: underline; text-underline-offset: 0.2em; }

/* Thirteen columns have to fit a laptop's screen, and a sheet of paper. */
@media print, (min-width: 48rem) {
  .wages :global(:is(th, td)) { padding-inline: 0.3rem; }
  .wages :global(th), .wages :global(th button) { white-space: normal; }
  .wages :global(th:not([aria-sort$="ending"]) svg) { display: none; }
}

@media print {
  .wages :global(:is(th, th button, td)) { font-size: 0.65rem; }
}
