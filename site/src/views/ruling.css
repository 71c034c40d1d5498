/* The margin keeps it above the notice that a move couldn't be saved. */
.ruling { outline: none; scroll-margin-bottom: 6.5rem; }
.ruling:empty { position: absolute; }

.objection {
  padding: 0.5rem 0.7rem;
  border-inline-start: 3px solid #b3261e;
  background: #b3261e14;
  font-size: 0.87rem;
}
