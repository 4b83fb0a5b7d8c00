.reason, q { font-size: 0.875rem; }
q { color: var(--quarrel); }
footer > .stamp { margin-right: auto; }
