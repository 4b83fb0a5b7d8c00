figure { margin: 0; }

.bar {
  position: relative;
  display: flex;
  height: 1.5rem;
  overflow: hidden;
  border-radius: 4px;
  background: color-mix(in srgb, var(--foreground) 9%, transparent);
}

.share {
  overflow: hidden;
  padding-left: 0.4rem;
  border-right: 2px solid var(--background);
  background: #34459c;
  color: #fff;
  font-size: 0.8rem;
  font-weight: 700;
  line-height: 1.5rem;
  transition: width 0.2s;
}

.share:nth-child(even) { background: #5265c4; }
.share.written-off { background: #6b665e; white-space: nowrap; }
.excess { position: absolute; inset: 0 0 0 auto; background: #d6281e; mix-blend-mode: color; }
figcaption { margin-top: 0.3rem; color: var(--muted-foreground); font-size: 0.875rem; }
.over { color: var(--alarm); font-weight: 600; }
