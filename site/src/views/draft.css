/* Two lines beside the title are no taller than one beneath it, so they push nothing out of view. */
.heading p { flex: 1 1 12rem; line-height: 1.3; text-align: end; text-wrap: balance; }

.blank {
  padding: 0.6rem;
  border: 1px dashed #a88d52;
  border-radius: 0.45rem;
  color: var(--muted-foreground);
  font-size: 0.87rem;
  text-align: center;
  text-wrap: balance;
}

.add {
  height: auto;
  min-height: 2.3rem;
  border: 1px solid #a88d52;
  background: #fffaea;
  white-space: normal;
}

.add:enabled:hover { border-color: var(--ink); }
.clash { color: #9a1f18; font-size: 0.85rem; }

.evidence {
  display: flex;
  align-items: center;
  gap: 0.35rem;
  color: #8a4a00;
  font-size: 0.87rem;
  font-weight: 600;
}

.complete { color: #1d6b3a; }
