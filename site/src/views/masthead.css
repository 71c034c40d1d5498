header { display: flex; align-items: center; gap: 0.1rem; padding-block: 0.6rem; }
hgroup { flex: 1; display: flex; flex-wrap: wrap; align-items: baseline; gap: 0 1rem; }
h1 { margin: 0; color: var(--brass); font-size: clamp(1.15rem, 4vw, 1.7rem); }
p { margin: 0; font-size: 0.95rem; }
