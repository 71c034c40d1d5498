.cards {
  display: grid;
  grid-template-columns: repeat(auto-fill, minmax(4.2rem, 1fr));
  gap: 0.35rem;
  padding: 2px;
}

.candidate {
  display: grid;
  justify-items: center;
  gap: 0;
  padding: 0.15rem 0 0.3rem;
  border: 1px solid #0000;
  border-radius: 0.5rem;
  background: linear-gradient(#dfe6d2, #f6edd6 65%);
  color: var(--ink);
  line-height: 1.15;
  cursor: pointer;
  transition: translate 0.15s, opacity 0.2s, box-shadow 0.15s;
}

.candidate :global(.figure) { width: 3.4rem; margin-bottom: 0.15rem; }
.candidate strong { font-size: 0.82rem; }
.candidate small { color: #5f5544; font-size: 0.7rem; }
.candidate:hover { translate: 0 -3px; box-shadow: 0 5px 12px #0009; }
.candidate[aria-disabled="true"] { opacity: 1; cursor: default; translate: none; box-shadow: none; }

.candidate.admitted {
  border: 1px dashed #d6ab5480;
  background: none;
  color: var(--foreground);
}

.candidate.admitted :global(.figure) { opacity: 0.4; }
.candidate.admitted small { color: var(--brass); }

/* While looking back, the cards fade like an old photograph, and their words don't. */
.past .candidate { cursor: not-allowed; }
.past .candidate :global(.figure) { filter: sepia(0.55); }
.past .candidate:not(.admitted) { background: #aaa592; }
.past .candidate:not(.admitted) small { color: var(--ink); }

.candidate.dimmed { opacity: 0.35; filter: grayscale(0.8); }
.past .candidate.dimmed { opacity: 0.55; }

.house-rule {
  margin: 0.9rem 0 0;
  padding: 0.6rem 0.9rem;
  border: 3px double #d6ab5466;
  border-radius: 0.4rem;
  font-family: var(--font-heading);
  font-size: 1.1rem;
  text-align: center;
  text-wrap: balance;
}

.house-rule strong { display: block; color: var(--brass); }

/* Four rows of cards have to fit under the room. style.css lists where else these sizes are. */
@media (width >= 68.75rem) and (43.75rem <= height < 53.125rem) {
  .candidate :global(.figure) { width: 2.6rem; }
}
