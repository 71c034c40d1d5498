.stamp {
  padding: 0 0.5em;
  border: 3px double #b3261e;
  border-radius: 0.3em;
  color: #b3261e;
  font-weight: 700;
  letter-spacing: 0.12em;
  text-transform: uppercase;
  rotate: -6deg;
}

.reworded, .near-miss { color: var(--muted-foreground); font-size: 0.87rem; }

.last-draft { display: grid; gap: 0.35rem; padding-top: 0.4rem; border-top: 1px dashed #a88d52; }
.last-draft h3 { margin: 0; font-size: 1.1rem; }

.verdict strong {
  display: block;
  font-family: var(--font-heading);
  font-size: 1.2rem;
  line-height: 1.25;
}

@media (prefers-reduced-motion: no-preference) {
  .stamp { animation: stamp 0.35s 0.2s ease-in backwards; }
}

@keyframes stamp { from { scale: 3; opacity: 0; } }
