li { flex-wrap: wrap; }
.who { flex: 1 1 9rem; }
li > input { width: 4.5rem; text-align: right; }
.fixed { width: 4.5rem; margin-right: 2.75rem; padding-right: 0.7rem; text-align: right; }
.aside { display: flex; flex-basis: 100%; gap: 0.5rem; align-items: center; color: var(--quarrel); }
.aside > :first-child { flex: 1; }
