p { margin: 0; }

ul {
  display: flex;
  flex-wrap: wrap;
  gap: 0.3rem;
  margin: 0.3rem 0 0;
  padding: 0;
  list-style: none;
}

li { width: 2.9rem; margin: 0; font-size: 0.75rem; text-align: center; }
li :global(.figure) { display: block; }
