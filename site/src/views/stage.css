.stage {
  container-type: inline-size;
  overflow: hidden;
  border: 1px solid #d6ab5466;
  border-radius: var(--radius);
  background: var(--panel);
  box-shadow: 0 8px 20px #0008;
}

/* The room stays in sight while the candidates scroll, wherever there's space for both. Two
   breakpoints in style.css must change with this one. */
@media (height >= 640px) {
  .stage { position: sticky; top: 0; z-index: 5; }
}

.caption {
  display: flex;
  align-items: center;
  gap: 0.25rem 1rem;
  min-height: 3rem;
  padding: 0.35rem 1rem;
}

.caption p { flex: 1; margin: 0; }
.caption strong { font-family: var(--font-heading); font-size: 1.15em; }
.tally { color: var(--muted-foreground); font-size: 0.85rem; white-space: nowrap; }
.ways-on { display: flex; flex-wrap: wrap; gap: 0.3rem; }
.ways-on button { padding-inline: 0.45rem; }

.past { border-color: var(--brass); }
.past :global(.wall), .past :global(.door) { filter: sepia(1) brightness(0.8); }
.when { color: var(--brass); font-weight: 600; }

/* The rest make space for the caption's words, so they follow the font. */
@container (width < 71.875rem) {
  .caption { min-height: 4rem; }
}

/* The two buttons would otherwise squeeze the caption, and push the page down. */
@container (width < 59.375rem) {
  .past .wide-only { display: none; }
}

/* The caption gets a line to itself. This needn't be where the room gets its second row. */
@container (width < 40rem) {
  .caption {
    flex-wrap: wrap;
    justify-content: space-between;
    padding-inline: 0.6rem;
    font-size: 0.85rem;
  }

  .caption p { flex-basis: 100%; min-height: 3.2em; }
  .past .caption { column-gap: 0.3rem; }
  .ways-on button { font-size: 0.8rem; }
}
