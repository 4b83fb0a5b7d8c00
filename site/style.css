@import "stet/look";

/* The page is indigo cloth and manila ticket card. */
@palette { color: #34459c; gray: warm }

:root {
  --radius: 8px;
  --font-heading: "Iowan Old Style", "Palatino Linotype", Charter, Georgia, "Liberation Serif", serif;
  --font-code: ui-monospace, "SF Mono", Menlo, Consolas, "Liberation Mono", monospace;
  --cloth: light-dark(#1f2a63, #151b3d);
  --thread: #f0c674;
  --manila: light-dark(#fbf1d6, #332d1e);
  --manila-edge: light-dark(#c9b27a, #75673f);
  --good: light-dark(#2a7553, #67c296);
  --alarm: light-dark(#be2f2a, #ff8a80);
  --caution: light-dark(#9a5a00, #f0b550);
  --quarrel: light-dark(#7d3fb0, #c9a0f0);
}

/* Wherever a ticket or a claim is drawn, its state has the same color. */
[data-state] {
  --state: var(--muted-foreground);
  --state-wash: color-mix(in srgb, var(--state) 12%, transparent);
}

[data-state="open"] { --state: light-dark(#b9b4ab, #5c5850); }
[data-state="started"], [data-state="done"], [data-state="paid"] { --state: var(--good); }
[data-state="due"] { --state: var(--primary-text); }
[data-state="unclaimed"], [data-state="no_rate"] { --state: var(--caution); }
[data-state="disputed"] { --state: var(--quarrel); }
[data-state="overclaimed"] { --state: var(--alarm); }

h1 { font-size: 2rem; letter-spacing: -0.01em; }
h2 { font: 700 1.35rem/1.2 var(--font-heading); }
.flow > section { border-top: 1.5px dashed var(--manila-edge); }
.code { font-family: var(--font-code); font-weight: 600; white-space: nowrap; }

.stats {
  display: flex;
  flex-wrap: wrap;
  gap: 0.75rem 2rem;
  padding: 1rem 1.25rem;
  border: 1px solid var(--manila-edge);
  border-radius: 6px;
  background: var(--manila);
}

.stats > div { flex: 1 1 auto; padding: 0; border: 0; }
.stats dd:first-of-type { font-size: 1.6rem; white-space: nowrap; }

@media (max-width: 34rem) {
  .stats {
    display: grid;
    grid-template-columns: 1fr 1fr;
    column-gap: 0.75rem;
    padding-inline: 0.9rem;
  }

  .stats dd:first-of-type { font-size: 1.3rem; }
}

dialog.roomy { width: 38rem; }
.pair { display: grid; grid-template-columns: 1fr 1fr; gap: 1rem; align-items: start; }

/* Tickets are laid out in cards, and have the register's notes under their perforations. */
.cards {
  display: grid;
  grid-template-columns: repeat(auto-fill, minmax(min(18.5rem, 100%), 1fr));
  gap: 1rem;
}

.notes { display: flex; flex: 1; flex-direction: column; gap: 0.6rem; padding: 0.7rem 0.9rem; }
.notes > footer { display: flex; gap: 0.5rem; align-items: center; margin-top: auto; }
.notes button:not(.ghost) { border: 1px solid var(--manila-edge); background: var(--background); }

/* A state is shown as if it had been rubber-stamped. */
.stamp {
  display: inline-block;
  padding: 0.1rem 0.45rem;
  border: 1.5px solid;
  border-radius: 4px;
  color: var(--state);
  font-size: 0.72rem;
  font-weight: 700;
  letter-spacing: 0.05em;
  text-transform: uppercase;
  white-space: nowrap;
}
.stamp[data-state="open"] { color: var(--muted-foreground); }

@media print {
  .screen-only { display: none !important; }
}
