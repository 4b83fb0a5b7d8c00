li { flex-wrap: wrap; }
.who { flex: 1 1 9rem; }
li > input { width: 4.5rem; text-align: right; }
.fixed { width: 4.5rem; padding-right: 0.7rem; text-align: right; }
.aside { display: flex; flex-basis: 100%; gap: 0.5rem; align-items: center; color: var(--quarrel); }
.aside > :first-child { flex: 1; }
.history { color: var(--muted-foreground); font-size: 0.875rem; overflow-wrap: anywhere; }

.heading {
  margin: -0.5rem 2.75rem -1rem 0;
  color: var(--muted-foreground);
  font-size: 0.8rem;
  text-align: right;
}

@media (max-width: 34rem) {
  .who { flex-basis: 100%; }
  .stamp { margin-right: auto; }
}
