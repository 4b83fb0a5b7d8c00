section { display: grid; gap: 0.6rem; }
.who { display: flex; gap: 0.75rem; align-items: center; }
.earned { margin-left: auto; font: 700 1.6rem var(--font-heading); white-space: nowrap; }
.claims li { gap: 1rem; }
.claims li > div { flex: 1; }
.claims small { white-space: normal; }
.claims .number { min-width: 3.5rem; text-align: right; }

.tape {
  position: relative;
  display: flex;
  height: 1.6rem;
  border: 1px solid var(--manila-edge);
  border-radius: 3px;
  background: var(--manila);
}

.tape::after {
  content: "";
  position: absolute;
  inset: 0;
  background:
    linear-gradient(90deg, #0007 1px, transparent 0) 0 0 / 40px 55% repeat-x,
    linear-gradient(90deg, #0005 1px, transparent 0) 0 0 / 8px 30% repeat-x;
}
.filled { background: var(--thread); transition: width 0.3s; }

.held {
  background: repeating-linear-gradient(135deg, var(--alarm) 0 2px, transparent 0 6px);
  opacity: 0.6;
}

.mark {
  position: absolute;
  inset-block: -5px;
  width: 3px;
  border-radius: 2px;
  background: var(--foreground);
}
