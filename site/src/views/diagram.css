ul {
  display: grid;
  grid-template-columns: minmax(0, 1fr);
  gap: 0.35rem;
  margin: 0;
  padding: 0;
  list-style: none;
}

.quota ul { margin: 0.3rem -0.2rem 0 0.2rem; }

.quota {
  margin: 0;
  padding: 0.2rem 0.45rem 0.35rem;
  border: 1px solid #a88d52;
  border-radius: 0.45rem;
  background: #b897571c;
}

.broken { border-color: #b3261e; }
.broken > .seats .count { color: #b3261e; font-weight: 700; }

.terms { display: flex; align-items: center; justify-content: space-between; gap: 0.25rem; }
.controls { display: flex; flex: none; }

.wording {
  display: block;
  flex: 0 1 auto;
  width: auto;
  min-width: 0;
  white-space: normal;
  padding: 0;
  font-family: var(--font-heading);
  font-size: 1.05rem;
  line-height: 1.2;
  text-align: start;
}

.wording:hover strong { text-decoration: underline; }

.seats { display: flex; flex-wrap: wrap; align-items: center; gap: 2px; margin-top: 0.1rem; }

.seat {
  width: 1.5rem;
  height: 1.5rem;
  overflow: hidden;
  border: 1px dashed #96804e;
  border-radius: 50%;
}

.seat :global(.figure) { display: block; width: 100%; }
.taken { border-style: solid; background: #fffaea; }
.extra { border-color: #b3261e; background: #f0a79b; }
.count { margin-inline-start: 0.3rem; color: var(--muted-foreground); font-size: 0.78rem; }

.controls :global(button) { width: 1.7rem; min-width: 0; }

/* With a large font on a phone, an inner quota has no room for its words beside its buttons. */
@media (width < 20rem) {
  .terms { flex-wrap: wrap; }
}

/* Any four quotas have to fit under the room, so twelve seats seldom take a second line.
   style.css lists where else these sizes are. */
@media (width >= 68.75rem) and (43.75rem <= height < 53.125rem) {
  .seat { width: 1.3rem; height: 1.3rem; }
}
