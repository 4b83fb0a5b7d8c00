.inline { display: flex; gap: 0.5rem; align-items: center; white-space: nowrap; }
.inline input { width: auto; }
