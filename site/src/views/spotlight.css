.traits { display: grid; grid-template-columns: 1fr 1.15fr 1fr; gap: 0.2rem; }

.trait {
  display: flex;
  align-items: center;
  justify-content: start;
  gap: 0.3rem;
  padding: 0.1rem 0.35rem;
  border: 1px solid #cdbb90;
  border-radius: 0.4rem;
  background: #fffaea;
  font-size: 0.85rem;
  white-space: nowrap;
}

.trait svg { flex: none; width: 1.6rem; height: 1.6rem; }
.trait:hover { border-color: var(--ink); }

.trait[aria-pressed="true"] {
  border-color: var(--ink);
  background: #f0c968;
  box-shadow: 0 0 0 1px var(--ink);
}

.tally {
  display: flex;
  justify-content: space-between;
  align-items: baseline;
  gap: 0.5rem;
  font-size: 0.87rem;
}

.tally button { flex: none; font-size: inherit; }

@media (width < 23.75rem) {
  .trait { gap: 0.1rem; padding-inline: 0.15rem; font-size: 0.75rem; }
}

/* With a large font on a phone, three in a row fit only with their words under their pictures. */
@media (width < 20rem) {
  .trait { flex-direction: column; line-height: 1.1; text-align: center; white-space: normal; }
}
