/* A worker's name opens her slip, so it should look like a link. */
.row-link { color: var(--primary-text); text-decoration: underline; text-underline-offset: 0.2em; }
