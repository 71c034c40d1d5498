/* The margin keeps it above the notice that a move couldn't be saved. */
.ruling { outline: none; scroll-margin-bottom: 6.5rem; }
.ruling:empty { position: absolute; }

.objection {
  padding: 0.5rem 0.7rem;
  border-inline-start: 3px solid #b3261e;
  background: #b3261e14;
  font-size: 0.87rem;
}

p { margin: 0; }

ul {
  display: flex;
  flex-wrap: wrap;
  gap: 0.3rem;
  margin: 0.3rem 0 0;
  padding: 0;
  list-style: none;
}

li { width: 2.9rem; margin: 0; font-size: 0.75rem; text-align: center; }
li :global(.figure) { display: block; }
