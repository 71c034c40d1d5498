ul { display: grid; gap: 0.4rem; margin: 0; padding: 0; list-style: none; }

li {
  display: flex;
  align-items: center;
  gap: 0.7rem;
  margin: 0;
  padding: 0.6rem;
  border-radius: 0.45rem;
  background: var(--panel);
  font-size: 1.3rem;
}

h3 { margin: 0; font-size: 1.1rem; }
li p { margin: 0; color: var(--muted-foreground); font-size: 0.85rem; }
.forfeit { margin: 0 0 0.5rem; font-size: 0.87rem; }
