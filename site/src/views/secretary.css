.offers { display: flex; flex-wrap: wrap; align-items: center; gap: 0.2rem; }
.ask { flex: 1; padding-inline: 0.5rem; border: 1px solid #a88d52; background: #fffaea; }
.ask:hover { border-color: var(--ink); }
.price { color: var(--muted-foreground); font-size: 0.8rem; line-height: 1.3; }
.shrug { font-size: 0.87rem; font-style: italic; }
.shrug:empty { position: absolute; }

.clue {
  display: flex;
  justify-content: start;
  gap: 0.4rem;
  width: 100%;
  padding: 0.35rem 0.4rem;
  border-inline-start: 3px solid #d6ab54;
  border-radius: 0.45rem;
  background: #d6ab5424;
  font-size: 0.87rem;
  text-align: start;
  white-space: normal;
  outline-offset: -2px;
}

.clue:hover { background: #d6ab5444; }
