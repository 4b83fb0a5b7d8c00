/* It stays in view, however far down the screen she was. */
.stray {
  position: sticky;
  top: 0.5rem;
  z-index: 5;
  max-width: none;
  border: 1px solid var(--alarm);
  background: color-mix(in srgb, var(--alarm) 7%, var(--background));
  overflow-wrap: anywhere;
}

/* A phone has the frame's bar along its top. */
@media (width < 48rem) {
  .stray:not(:global(dialog) *) { top: 3.75rem; }
}
