hgroup { flex: 1 1 20rem; }
.earned, .short { padding: 0.1rem 0.35rem; border-radius: 4px; }

.earned {
  display: inline-block;
  width: auto;
  margin-right: -0.35rem;
  font-variant-numeric: tabular-nums;
}

.earned:hover { text-decoration: underline; }
.short { background: color-mix(in srgb, var(--thread) 35%, transparent); color: var(--foreground); }
input:not(:checked, :hover, :focus-visible) { opacity: 0.55; }
.week { align-self: center; white-space: nowrap; }
