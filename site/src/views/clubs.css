ul { display: grid; gap: 0.4rem; margin: 0; padding: 0; list-style: none; }

li {
  display: flex;
  flex-wrap: wrap;
  align-items: center;
  gap: 0.4rem 0.8rem;
  margin: 0;
  padding: 0.5rem;
  border: 1px solid #0000;
  border-radius: 0.5rem;
  background: #101e19;
}

li > :global(.figure) { width: 3.2rem; border-radius: 0.4rem; background: #dfe6d2; }
.current { border-color: #d6ab5499; }

.about { flex: 1 1 11rem; }
h3 { margin: 0; font-size: 1.2rem; }
p { margin: 0; color: var(--muted-foreground); font-size: 0.87rem; }

.best { display: flex; gap: 2px; font-size: 0.85rem; }
.choices { display: grid; gap: 0.25rem; min-width: 8.5rem; margin-inline-start: auto; }
