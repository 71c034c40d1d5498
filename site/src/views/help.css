p, ol, figure { margin: 0.7rem 0 0; }
ol { padding-inline-start: 1.4rem; }
li { margin-top: 0.3rem; }
strong, li::marker { color: var(--brass); }

/* The example fills only the back row of the room, so the front row is cropped off. */
.example {
  container-type: inline-size;
  aspect-ratio: 8 / 2.4;
  overflow: hidden;
  border-radius: 0.5rem;
}

figcaption { margin-top: 0.3rem; color: var(--muted-foreground); font-size: 0.87rem; }
