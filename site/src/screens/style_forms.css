.adding { display: flex; flex-flow: row wrap; gap: 0.75rem; align-items: start; max-width: none; }
.adding > label { flex: 1 1 9rem; margin: 0; }
.adding > label:first-child { flex: 2 1 14rem; }
.adding > button { margin-top: 1.65rem; }
