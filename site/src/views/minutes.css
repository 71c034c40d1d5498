.minutes { display: flex; flex-direction: column; }

ol {
  max-height: var(--minutes-height, 26rem);
  margin: 0;
  padding: 0;
  overflow-y: auto;
  list-style: none;
}

li { margin: 0 0 0.25rem; }

.entry {
  position: relative;
  display: grid;
  grid-template-columns: 1.3rem 1fr 1fr 1.2rem;
  align-items: center;
  gap: 0 0.2rem;
  width: 100%;
  padding: 0.2rem 0.4rem;
  border: 1px solid #0000;
  border-radius: 0.45rem;
  background: var(--panel);
  font-size: 0.87rem;
  text-align: start;
  outline-offset: -2px;
}

.entry:hover { background: #28443a; }
.entry[aria-pressed="true"] { border-color: var(--brass); }

.objection {
  display: grid;
  grid-template-columns: minmax(0, 1fr) 1.2rem;
  gap: 0 0.2rem;
  padding: 0.35rem 0.4rem;
  border-inline-start: 3px solid #dc5a55;
  border-radius: 0.45rem;
  background: var(--panel);
  font-size: 0.8rem;
}

.objection :global(.figure) { border-radius: 0.3rem; background: #dfe6d2; }
.objection .mismatch { grid-column: 1 / -1; }
.objection button { grid-column: 1 / -1; justify-self: start; margin-top: 0.3rem; }

.number, .quiet, .party small {
  color: var(--muted-foreground);
  font-size: 0.75rem;
  text-align: start;
}

.party { display: flex; align-items: center; gap: 0.3rem; line-height: 1.1; }
.party small { display: block; }
.party :global(.figure) { flex: none; width: 1.9rem; border-radius: 0.3rem; background: #dfe6d2; }
.leaving :global(.figure) { background: #f0bfb5; }
.leaving small { color: #ff9f92; }

.note { margin: 0 0 0.5rem; color: var(--muted-foreground); font-size: 0.87rem; }

.cleared, .setting {
  margin: 0.25rem 0 0;
  color: var(--muted-foreground);
  font-size: 0.75rem;
  font-style: italic;
  text-align: center;
}

.fits { color: #7fd39b; }
.fails, .mismatch { color: #ffc37a; }
.mismatch { grid-column: 2 / -1; font-size: 0.75rem; }
